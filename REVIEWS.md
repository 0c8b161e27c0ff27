# Reviews

## 2027-01-09, of commit a296020

Three bugs, and some gaps for the owner to decide. All were seen in the built site, in Chromium, at the default settings.

### What was tried

- **Counts and thinning.** 350 random steps on 14 piles, mixing choices with edits, additions, removals, Undo, settings and reloads. After each, the download's counts and the thinning list matched a separate model, which took just the shared buckets from the page.
- **Input.** About 50 emails and files, with nested parts, attached emails, seven character sets, and some cut short. Twenty pairs with odd signs, ligatures, line endings and markup.
- **Doing things twice.** Double clicks on choosing, removing, undoing and ignoring, ten removals undone together, and an Undo into a full pile.
- **Size.** 100 documents of 40 KB each, in Latin, Cyrillic, Chinese and Thai letters and in figures. A choice took 0.3 seconds at most, and adding or removing took 2 to 5. The slowest step was 6 seconds, to draw the phrases of two documents of figures. When storage was full, the page said so, and a reload asked first.

### Bugs, worst first

**1. Part of an email's message is dropped without a word, so different emails are "exact copies".**

Add this as lunch.eml, and the same with "Close the north span today." in the HTML part as span.eml.

    From: ann@example.com
    Content-Type: multipart/mixed; boundary=B

    --B
    Content-Type: text/plain

    Please see my note below.
    --B
    Content-Type: text/html

    <p>Lunch is at noon on Friday.</p>
    --B--

- *Right answer:* each is refused, or its title says that a part wasn't compared. The HTML is the rest of the message, and not an "HTML version" of the plain text. README.md leaves out only headers, that version and attachments, and has the title warn of attachments.
- *What it did:* added "lunch.eml" and "span.eml", with no warning, each as just "Please see my note below." Thinning sets 2 aside as an "Exact copy", and the exact check says "These are exact copies". An HTML part between two plain ones is lost in the same way.

**2. A double click on a passage's remove button removes the next passage too, for good.**

List "Sent from my phone", "Not for public release" and "City of Port Alder". Double-click the first one's remove button. In a test, that's `tab.double_click("Remove passage 1")`.

- *Right answer:* only the first goes. README.md says that removing one leaves the others, and a double click on a document's remove button takes just that document.
- *What it did:* left only "City of Port Alder", with clicks from 30 to 450 ms apart. There's no notice and no Undo, so the second passage is lost, and its words count in every result again.

**3. Some HTML files are compared as text, so unrelated pages are near duplicates.**

Add this as lunch.html, and the same with "Close the north span today." as span.html.

    <?xml version="1.0" encoding="UTF-8"?>
    <!DOCTYPE html PUBLIC "-//W3C//DTD XHTML 1.0 Strict//EN" "http://www.w3.org/TR/xhtml1/DTD/xhtml1-strict.dtd">
    <html xmlns="http://www.w3.org/1999/xhtml"><body><p>Lunch is at noon on Friday.</p></body></html>

- *Right answer:* both are refused, as they are without their first line. README.md says that HTML is refused.
- *What it did:* added both. They share 32 of 47 phrases (68%), all from markup, and thinning sets 2 aside. It's the same with `<!-- saved from url=(0014)about:internet -->` as the first line. A .htm file that begins with `<meta`, and a page saved as .mht, were also added with their markup.

### For the owner to decide

Each of these is a stated limit, follows a ticket's words, or has no rule. Each could still mislead a reporter.

1. **"Only ignored passages differ" can be false.** Add "Lead was >5 parts per billion. Sent from my phone" and "Lead was <5 parts per billion.", and ignore "Sent from my phone". That's the heading, nothing is highlighted, and 2 is set aside. The ticket on passages asked for those words. But without the footer, the heading would warn that symbols differ. Should it warn here too?
2. **A choice doesn't take over all the copies, as TICKET.md says it does.** This is README.md's open question. In the made-up memos, keep 2 instead and then 1 instead: 3 leaves the list and stays, and nothing says why. A copy came back like that after 31 of 110 random choices, on piles made to be near the threshold. It errs on the side of keeping.
3. **A changed tick or sign isn't highlighted.** "☒ Approved ☐ Denied by the city council" and "☐ Approved ☒ Denied by the city council" share 100%, and one is set aside. The same goes for `(500)` and `500`, `500-` and `500`, `-US$500` and `US$500`, and `10⁻³` and `10³`. The heading says that symbols may differ, and "Compare every character" shows them. Earlier tickets settled some of these, but not ticks on a form.
4. **Emails with a stock plain-text part are "exact copies".** Two whose plain part is "This message needs an HTML viewer.", with different HTML versions, are called that, and nothing in their titles warns her. So are two cover notes with different attachments, though their titles do warn.
5. **An email that's cut short is taken as whole.** Cut a multipart email in the middle of its plain part, after "The inspector found that the bridge is safe for cars". It's added with no warning, though its closing boundary is missing. The whole one, which goes on "but not for school buses", is then set aside for it. Should it be refused, as one with damaged base64 is?

## 2027-01-09, of commit efcadb6

The code is the same as in the review above, so this one looked elsewhere, and didn't try that one's findings again. It found one bug, and three more gaps for the owner to decide. All were seen in the built site, in Chromium, at the default settings.

### What was tried

- **Signatures and odds.** For 48 pairs at drawn settings, in mixed scripts, the page's signatures, buckets, outcomes and smallest phrases matched a separate model. In that model, over all 9,999 draws, four pairs met in a bucket within half a point of the odds curve.
- **Highlights.** About 35 long pairs of prose, tables, Thai, Chinese and Japanese, with parts dropped, added, moved or garbled, each set against the fewest words that could be marked. "Compare every character" was tried on 13 changes that are hard to see. It says "No changes" for Windows line endings or a final line break, which is harmless.
- **Keeping her work.** Repeated Escape and Back in the editor, Back to an older load of the page after the pile had changed, blocked storage, and a reload with control characters or half an emoji. Nothing was lost without a question.
- **Other ways in.** Dropped folders, empty files and dragged text, and pastes that carry a picture too. A paste of plain text and a picture, with no HTML, is refused as "image.png". With HTML too, the text is pasted.
- **The screens.** The table's sorting, search and paging, the pickers after an Undo, the phrase slider, and a phone's width. The one flaw is that a long title with no spaces overflows a phone's screen, in a followed pair's "too short to compare" warning.
- **Held keys.** On 100 documents of 34 KB, running a slider up with an arrow key took about 3 seconds at most.

### Bug

**1. When a long run of rows is dropped from a table, most of the unchanged figures are highlighted as different.**

Add these two files, follow the pair, and open the exact check. One is a year of hourly readings, and the other is the same without January.

    import datetime, random
    random.seed(1)
    rows = [str(datetime.date(2025, 1, 1) + datetime.timedelta(day)) + " "
            + " ".join(str(random.randrange(100)) for hour in range(24)) for day in range(365)]
    open("year.txt", "w").write("\n".join(rows))
    open("from-february.txt", "w").write("\n".join(rows[31:]))

- *Right answer:* 1 difference, with January highlighted in A and nothing in B, which is just the end of A. SPEC.md has the differing passages highlighted, and README.md says that a difference is an unbroken run of words that were added, dropped or replaced.
- *What it did:* said "1,600 differences", and highlighted 7,380 of B's 9,018 words, under a count that says "0 only in B". It sets January beside February, so the readings look rewritten all through the year. Change 1 March's first reading in B from 94 to 0, and it's still "1,600 differences", so the one real change can't be picked out.
- *How far it goes:* dropping the first 18 rows gives 1 difference, 19 rows give 262, and June alone gives 906. In Thai, dropping one run of 750 letters from 7,673 gave 118 differences. Long English texts had at most 15 words too many marked on a side. "Compare every character" rightly shows the 31 rows as removed.

README.md's list of tests does say that past 500 changed words the page "may mark more than it needs to". This is counted as a bug all the same, since one cut is reported as 1,600 changes, and the page gives no warning.

### For the owner to decide

1. **A changed sign gets no warning once any word differs too.** Add "On Monday the city said that lead in the school water was >5 parts per billion.", and the same with "Tuesday" and "<5". They're near duplicates, and the exact check says "1 difference" and highlights only the day. That > isn't wording is a settled limit, but the heading only warns of symbols when all the words match. Should the page say whenever a symbol differs? This is wider than the first gap in the review above, since it needs no ignored passage.
2. **An added sentence can look like an edit to the next one.** A is "The bridge is safe for cars.", and B has "The bridge is not safe for school buses." before that. The page says "2 differences", and highlights "not" and "school buses. The bridge is safe for". So it seems that "not" was put into A's sentence, which B in fact has unchanged. No more words are marked than need be, but one unbroken run would do. Dropping one paragraph of an English license was likewise called 2 or 3 differences in 2 of 22 tries.
3. **A suggestion's count can understate what it will ignore.** Add three documents that have "We found lead above the state limit in the water." as a paragraph, and seven that have it inside a longer one. The suggestion says "In 3 documents", and once she clicks Ignore, the list says "In 10 documents". Both follow the ticket on passages, but the same words count different things, and she sees the larger number only afterward.
