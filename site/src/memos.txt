Bridge inspection, draft
To: Office of the Mayor
From: Department of Public Works

Inspectors visited the Tanner Street bridge on March 4 and examined all six piers. They found deep cracks in the north span and heavy rust on two of the bearings. The bridge is not safe for trucks or school buses, and should be closed until repairs are finished. A full report will go to the council before its April meeting. Questions may be sent to the city engineer.
---
Bridge inspection, as released
To: Office of the Mayor
From: Department of Public Works

Inspectors visited the Tanner Street bridge on March 4 and examined all six piers. They found ordinary wear in the north span and some rust on two of the bearings. The bridge is safe for trucks or school buses, and should be watched until repairs are finished. A full report will go to the council before its April meeting. Questions may be sent to the city engineer.
---
Bridge inspection, forwarded
Dana, this is the version we can hand out.

To: Office of the Mayor
From: Department of Public Works

Inspectors visited the Tanner Street bridge on March 4 and examined all six piers. They found ordinary wear in the north span and some rust on two of the bearings. The bridge is safe for trucks or school buses, and should be watched until repairs are finished. A full report will go to the council before its April meeting. Questions may be sent to the city engineer.
---
Water test results
Samples taken at Fenwick Elementary on February 12 showed lead above the state limit at five of the eleven drinking fountains. The highest reading came from the fountain outside the gym. Staff have covered those fountains and ordered bottled water for the rest of the term. Parents have not yet been told, pending advice from the city attorney.
---
Water test results, bad scan
Samples taken at Fenwick Elementary on February 12 showed 1ead above the state limit at five of the eleven drinking fountains. The highest reading carne from the fountain outside the gyrn. Staff have covered those fountains and ordered bott1ed water for the rest of the term. Parents have not yet been to1d, pending advice from the city attorney.
---
Paving contract
The purchasing committee recommends that the harbor road paving contract go to Corvane Brothers, for a total of $480,000. Three firms sent in bids before the deadline. Work is to begin on the first of June and take no more than ten weeks. The city will hold back a tenth of each payment until the road has passed its final inspection.
---
Paving contract, amended
The purchasing committee recommends that the harbor road paving contract go to Corvane Brothers, for a total of $840,000. Three firms sent in bids before the deadline. Work is to begin on the first of June and take no more than ten weeks. The city will hold back a tenth of each payment until the road has passed its final inspection.
---
Mayor's statement
The safety of our residents is, and always will be, my first concern. I have asked every department to review its records, and I will share what we learn as soon as I am able. Port Alder has faced hard questions before, and we have always answered them together.
---
Mayor's statement, wire copy
THE SAFETY OF OUR RESIDENTS IS -- AND ALWAYS WILL BE -- MY FIRST CONCERN.

I HAVE ASKED EVERY DEPARTMENT TO REVIEW ITS RECORDS AND I WILL SHARE WHAT WE LEARN AS SOON AS I AM ABLE.

PORT ALDER HAS FACED HARD QUESTIONS BEFORE AND WE HAVE ALWAYS ANSWERED THEM TOGETHER.
---
Email about lunch
The taco truck is back on Thursday, so I have moved our budget meeting to two o'clock. Bring cash if you want any, since their card reader is broken.

This message and any files sent with it are confidential and meant only for the person named above. If you have received it in error, please tell the sender and delete every copy. Mail sent to or from the City of Port Alder may be released under the public records law.
---
Email about shredding
Please have the boxes in the basement shredded before the auditors arrive on Monday. There is no need to log this one, or to mention it upstairs.

This message and any files sent with it are confidential and meant only for the person named above. If you have received it in error, please tell the sender and delete every copy. Mail sent to or from the City of Port Alder may be released under the public records law.
---
Email about parking
Someone has left a green van in the fire marshal's space again. It will be towed at noon unless its owner comes down and moves it.

This message and any files sent with it are confidential and meant only for the person named above. If you have received it in error, please tell the sender and delete every copy. Mail sent to or from the City of Port Alder may be released under the public records law.
---
Marina letter from R. Okafor
Dear council members,

As a longtime resident of Port Alder, I am writing to support the new marina. It will bring good jobs to our waterfront and new customers to our shops, at no cost to taxpayers. I have studied the plans closely and see no threat to the salt marsh. Please vote yes on Tuesday.

Sincerely, Ruth Okafor
---
Marina letter from T. Lindqvist
Dear council members,

As a small business owner in Port Alder, I am writing to support the new marina. It will bring good jobs to our waterfront and new customers to our shops, at no cost to taxpayers. I have studied the plans closely and see no threat to the salt marsh. Please vote yes on Tuesday.

Yours truly, Tom Lindqvist
---
Marina letter from M. Abara
Dear council members,

As a mother of three in Port Alder, I am writing to support the new marina. It will bring good jobs to our waterfront and more visitors to our shops, at no cost to taxpayers. I have studied the plans closely and see no danger to the salt marsh. Please vote yes on Tuesday.

With thanks, Miriam Abara
---
Council minutes
The council voted five to two to raise parking fines by ten dollars, starting in July.

The library's request for a new roof was sent back to the finance committee for a second estimate.

Members then met in closed session for forty minutes to discuss a lawsuit over the Tanner Street bridge.
---
Council minutes, reordered
Members then met in closed session for forty minutes to discuss a lawsuit over the Tanner Street bridge.

The council voted five to two to raise parking fines by ten dollars, starting in July.

The library's request for a new roof was sent back to the finance committee for a second estimate.
---
Overtime audit
We reviewed two years of time sheets from the harbor patrol. Four officers claimed overtime on days when their boat was in dry dock, at a cost to the city of about $61,000. Their supervisor signed each sheet without checking the log. We recommend that the money be recovered, that the matter be referred to the county prosecutor, and that all future overtime be approved in advance.
---
Overtime audit, summary
An audit of the harbor patrol has turned up some mistakes in record keeping. The department agrees that all future overtime be approved in advance, and considers the matter closed.
---
Snow routes
Plows will clear hospital and school routes first, then the hill streets, and then everything else. Cars left on the even side of a posted street after midnight will be ticketed.
---
Dog license reminder
Licenses expire on the last day of the month. Renew at the clerk's window with proof of a current rabies shot. The fee is waived for guide dogs and for owners over seventy.
---
Retirement party
After thirty-one years in the records office, Walter Pruitt is retiring. Join us for cake in the second floor break room on Friday, and sign the card at the front desk.
---
Sticky note
Call me.
---
Margin note
Approved.
