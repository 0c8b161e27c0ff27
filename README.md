# Spotting Nearly Identical Documents

A web page that shows a reporter why software pairs two versions of a document, or misses them. It takes her samples through overlapping phrases, MinHash signatures and buckets, and then checks every pair exactly. It has no server, and uploads nothing.

    stet run --watch    # serves it at http://127.0.0.1:8080
    stet test
    stet prove
    stet release        # writes the site to site/dist

It's written in Stet, whose pages are experimental. It has only been tried in Chromium.

## Using it

- **Results** opens on 24 made-up memos. It shows the near duplicates, missed pairs and false leads, what thinning would set aside (where she can choose which version stays), the odds that your settings give, and a table of every pair to search or download. A cluster of more than 8 documents shows its counts of near duplicates, missed pairs and false leads in place of threads, and opens to a table of those pairs.
- **Follow a pair** takes any two documents through four stages: phrases, signatures, buckets and the exact check, which highlights the passages that differ. It counts those differences, and Previous and Next bring each into view on both sides, going round at the ends. Click a bucket's number to see the scrambling that it came from, and a phrase there to find it in the text.
- **Documents** takes your own samples, as text files, as .eml files or as a paste with a line of `---` between them. Any file but an email has to be plain UTF-8 text, so UTF-16, RTF and PDF are refused. So is any file whose name ends in .html, .htm, .xhtml, .mht or .mhtml, in any capitals, whatever it holds. It also has the list of passages to ignore.
- **The settings** stay beside every screen. "Scramble again" shows how much of a result was luck.
- **Notices** make one row at the foot of the window, newest first, which scrolls sideways. They never cover the settings on a wide screen. On a narrow one, the settings scroll under that row as the rest of the page does.

Spell checking is off wherever she types, since some browsers do it on a server.

## Passages to ignore

A disclaimer or a footer can make different documents look alike, so she can list passages to ignore.

- **The list** starts empty, and holds up to 20 passages, of at least 3 words and at most 40 KB each. One that breaks a limit, or has a listed passage's wording, is refused with the reason. Each says how many documents have it, whether or not the switch is on. The list is saved for the tab, and applies to documents that are added or edited later.
- **One click or double click never removes two passages.** A second click in the same place within half a second removes nothing.
- **The switch**, "Ignore passages", is in the settings while the list has passages. Adding one turns it on. Switching it off or emptying the list brings back every result. "Remove all" and "Reset the settings" leave both the list and the switch alone.
- **A word is ignored** exactly when the switch is on and it's inside a whole occurrence of a listed passage's wording. Every occurrence counts, even if they overlap. They're found in the full wording, so one passage never makes or spoils another's match, and the list's order doesn't matter.
- **The remaining words** close up, so a phrase can span a footer. Every signature, count, outcome and thinning choice is what it would be if the documents held only those. No document's text is changed.
- **Results** says how many words are ignored, in how many documents, and how many each document that's too short has lost.
- **A followed pair** shows its whole texts, with ignored words struck through and never highlighted. If either has any, the exact check also gives the count with nothing ignored. "Compare every character" compares everything.
- **Suggestions** are paragraphs of 8 words or more whose wording is a whole paragraph in at least 3 documents, apart from any that's contained in a listed passage. Lines that look blank divide paragraphs. Five at most are shown: most documents first, then most words, then first in the pile. None is ever applied by itself, since a form letter can be the story.

## Choosing which version stays

- **"Keep this one instead"**, on each row of the thinning list, makes that document her newest choice. It stays, and all its near duplicates are set aside for it, even ones that are added later.
- **Thinning** goes through her choices, newest first, and then the other documents in the pile's order. Each one stays unless it's a near duplicate of one that has stayed, and its row names the first of those. So with no choices, the earliest version stays.
- **A copy that falls short** of the threshold with a chosen document, or makes a missed pair with it, stays unless it's a near duplicate of another that's kept. In the made-up memos, keep 2 instead and then 1 instead: 3 was set aside for 2, but now stays, since 1 and 3 are a missed pair.
- **The rows** are in the pile's order. One that names a chosen document says "(your choice)", and "What's different" shows the kept document as A.
- **A choice lasts** through a reload, an edit, and any change to the settings or the passages. One that a newer choice overrules, or whose document is too short, waits and counts again when it can.
- **Removing a document** drops its choice, as does replacing the made-up memos. Undo doesn't bring the choice back, and a new document that takes the number isn't chosen.
- **"Forget my choices"** drops them all, with no Undo. It's in the thinning section while she has any, even if nothing is set aside. As before, that section needs two documents that are long enough to compare.
- **A choice changes only thinning**, and no document, count or outcome.

## What its words mean

- **Wording** is a document's words in order. Capitals, spacing, punctuation and symbols aren't part of it, except in amounts. A fraction, a raised digit or another such numeral, as with ½, ² and ①, is a word by itself. An apostrophe inside a word does count, whether it's typed as ', ’, ‘ or ʼ, and so does a period or comma between two of the digits 0 to 9. Full-width digits, periods and signs are the plain ones, but the full-width comma is punctuation. Invisible characters, such as soft hyphens, don't count. In Chinese, Japanese, Thai, Lao, Khmer and Burmese, each character is a word. So is a radical, which a PDF may give in place of a Chinese character, and it matches that character if Unicode pairs the two.
- **An amount's signs** are wording, so a change to one is highlighted.
  - Each currency sign, and %, is a word by itself.
  - So is a minus. That's a hyphen, an en dash or −, all the same word, directly before a figure or before a currency sign and its figure, as in `-5`, `-.5`, `-½`, `-$5` and `-$ 5`. It isn't one directly after a letter, a digit or other numeral, % or another dash, as in `COVID-19` and `5%-10%`.
  - A period directly before a digit begins that figure, as in `.5`, unless it directly follows a letter, a digit or a period, as in `No.5`.
- **An email's text** is its plain-text body, decoded as a mail program would show it. That goes for a file whose name ends in .eml, in any capitals, and not for a paste. Its headers, HTML version and attachments are left out.
  - Its title is the file's name, with an ending like "(1 attachment not compared)" if it has any. Pictures in the message, digital signatures, invitations and attached emails count as attachments.
  - The body may be up to 40 KB once it's decoded, and the file up to 10 MB (10,000,000 bytes).
  - It's refused if it has no plain-text body. A blank body is none, and nor is a plain footer below an HTML message.
  - It's refused if any of its message is only in HTML, whether that's words or a picture. An HTML alternative to the plain text, an HTML attachment and a part that shows nothing are no reason to refuse.
  - It's also refused if the body can't be decoded without guessing: its encoding is damaged or unknown, its bytes don't fit its character set (UTF-8, if it names none), or its headers don't end at a blank line.
- **The threshold** is a percentage: the phrases that both documents have, out of those that either has. A repeated phrase counts once, and a tie meets the threshold. The exact check shows how many shared phrases that takes.
- A pair that meets the threshold is a **near duplicate** if it shared a bucket, and a **missed pair** if it didn't. One that shared a bucket and falls short is a **false lead**.
- **A difference** is an unbroken run of words that were added, dropped or replaced. Ignored words in the middle don't make it two.
  - The page never highlights more words than it needs to, however long or unlike the texts are, so there's no warning of that beside the count.
  - Dropping or adding one unbroken run, of any length, is 1 difference. If it could be marked in several places, whole sentences are preferred, and then whole lines.
- **A symbol** is a character that Unicode classes as one and that isn't wording, such as >, + or ☒. Under any heading, the exact check says "Symbols differ too, and may not be highlighted." exactly when one is added, dropped, changed, reordered, or moved past a word that's neither highlighted nor struck. One between two ignored words doesn't count.
- A document is **too short** if it has fewer remaining words than one phrase. It has no signature, so it's never paired, even with a copy of itself.

A pile holds up to 100 documents of 40 KB each. With both limits reached, cutting it into phrases holds up the page for two or three seconds, even with a full list of passages. The pile with her choices, the list and the settings are kept in the tab's session storage, so they outlast a reload, and a browser that restores a closed tab may restore them too. "Remove all" erases the documents, but not a passage that was listed from one.

Work that isn't saved isn't dropped without a question. Escape, Back and a reload ask while the editor has changes. A reload also asks while there's a paste or a passage in its box, a pile, a choice or a list that the browser had no room for, or an Undo that's waiting. An Undo that would overfill the pile waits until she makes room and tries again, or dismisses it. A phone may not ask at a reload.

## Limits

- Symbols aren't wording, so `>5` matches `<5` in every count, and only the exact check warns of it. Brackets around a figure are punctuation, and get no warning. So `(500)` matches `500`, and only "Compare every character" shows the difference. The same goes for a dash that isn't a minus as defined above, as in `- 500`, `-US$500` and `温度-5`.
- Highlights may split an added sentence, where the texts differ elsewhere too. They mark the fewest words, which needn't be the edit that was made. So in a table, the figures between a long cut and a change that's close to it may be matched with some in the cut, which gives more differences and can leave the new figure unmarked.
- HTML under another name may get through, and is then compared with its markup. It's refused only if it begins with `<!doctype html` or `<html`.
- Two emails with the same body are exact copies, whatever is attached, and thinning sets one aside. Only their titles say that there were attachments.
- An email's stock plain text, such as "This message needs an HTML viewer.", or one that's cut short, is taken as its body.
- A suggestion counts only the documents that have it as a whole paragraph. Once it's listed, it's ignored in the others that have it too.
- A passage has to match word for word, so one that's reworded or badly scanned isn't ignored. Only whole paragraphs are suggested, so a footer with no blank line above it has to be pasted in.
- Undo is offered for ten seconds after a document's removal, even after "Remove all". A saved edit can't be undone, and nor can a passage's removal.
- Undo keeps the removed documents' order. So if a new document has taken one's number, those that come back after it may move up a number too.
- A new tab has its own pile, so a link to her pair shows the made-up memos with those numbers there.
- Capitals follow Unicode's default rules, which pair neither ı with I nor i with İ, so a Turkish text doesn't match its copy in capitals. Nor do Greek or French capitals that drop their accents.
- A word that's hyphenated across two lines is two words.
- A pasted document's own line of `---`, as in Markdown, splits it in two. The button counts the documents first, and a file is never split.

## The rules that it keeps

The rules in the table are proved for any documents and settings. Three gaps apply to them all:

- **The proofs start from a document's text as the page holds it.** Getting that text out of a paste, a file or an email is only tested. If part of an email is left out, no rule here notices.
- **The proofs cover the calculations, and not the screen.** It's only tested that each button and setting asks for the right thing, that her choices and passages are the ones used, and that the page shows the answers truly. That includes labels such as "Exact copy", the exact check's headings and its warning about symbols.
- **The proofs say that an answer is right, and not that one always comes.** Finding words is proved never to crash. That nothing else crashes or stalls is only tested.

REVIEWS.md lists the bugs that have been found in these gaps.

| Rule | Where, in site/src | What else is only tested |
|-|-|-|
| Every letter and digit of a text is in a word, and words come in order. A word has no space or symbol in it, unless it's a sign by itself. A run of letters and digits isn't split, except at a character that's a word by itself. | words.stet | Which apostrophes, periods and commas stay in a word. Beyond ASCII, which characters are letters or words by themselves, and which spellings count as the same. |
| Each currency sign, % and minus is a word by itself, and a period that begins a figure is never left out. | words.stet | Recognizing those signs and periods, even $ and %. So it's only tested that different amounts have different wording, and are highlighted. |
| Two phrases match exactly when they match word for word. | words.stet, phrases.stet | |
| A word is ignored exactly when it's inside a whole occurrence of a passage in the document's full wording. The passages' order makes no difference, and with none, every word remains. | matching.stet | That switching "Ignore passages" off leaves every word. |
| A document's phrases are cut from just its remaining words, and its text is left as it was. At the same settings, two piles with the same remaining words have the same phrases, signatures and outcomes. | corpus.stet, report.stet | That the two piles are also thinned alike. |
| A passage is refused exactly when it breaks a limit or has a listed one's wording, and then nothing changes. Otherwise it joins the list and the switch goes on. Removing one leaves the others, and the switch doesn't change the list. | boilerplate.stet | Which reason a refusal gives. Which passage a click removes, and that a double click removes only that one. |
| Documents with identical wording, or identical remaining words, get identical signatures, share a bucket in every band, and are called near duplicates, unless they're too short. | report.stet | That a retyped copy has identical wording. |
| A pair is called a near duplicate or a missed pair exactly when its true count of shared phrases meets the threshold. Signatures have no part in that count. | report.stet, phrases.stet | |
| Every document is either compared or listed as too short, and only its number of remaining words decides which. Every pair of the compared ones is judged once. | corpus.stet, report.stet | |
| A signature has the smallest phrase number under each scrambling, and two documents share a bucket exactly when a whole band agrees. | signatures.stet, buckets.stet | How phrases are numbered and scrambled, and that this is fair enough for the odds to be right. |
| A pair's percentage is rounded down, and is never on the wrong side of the threshold. | phrases.stet | |
| Thinning goes through her choices, newest first, and then the other documents in the pile's order. Each stays unless it's a near duplicate of one that has stayed, and then it's set aside for the first of those. The document that she chose last is never set aside. | thinning.stet | |
| Whatever she chooses, nothing is set aside unless a near duplicate of it is kept, so a missed pair sets nothing aside. No two kept documents have identical wording or identical remaining words, unless they're too short. | thinning.stet | |
| Choosing a document makes it her newest choice, and leaves the others in order. Choosing and forgetting change no document. Removing or replacing a document drops just its own choice. Adding, editing and undoing leave the choices alone. | documents.stet | That choices outlast a reload and changes to the settings or passages, and that they change no pair's count or outcome. |
| Adding, editing, removing and undoing leave every other document as it was, with its number. A change is refused only for lack of room or a text that's too long, and then nothing changes. If there's room, Undo brings back every removed title and text, with their numbers if all of those are still free. | documents.stet | That an Undo with no room stays on offer. |
| A followed pair has the same counts, outcome, phrases and signatures as it has in the results. Dividing a text into highlighted, struck and plain pieces loses none of it. | trace.stet, highlights.stet | Which words are highlighted or struck through, the number of differences, and the count with nothing ignored. |
| The differences between two lists of words come in order, and outside them both lists have the same words. | differences.stet | That they're as small and as few as is said above. That they're found in the remaining words and marked there, so that what's neither highlighted nor struck is the same wording on both sides. |
| When the page suggests other bands for a pair, they would reverse whether it shares a bucket. | buckets.stet | That it finds such bands, and picks the closest. |

The compiler also checks that the page's code can't use Http or load from an address, and that only desk.stet can save (package.stet). That doesn't cover links or style sheets. That it saves for the tab alone, and that "Remove all" erases, are tested.

What's saved is checked as it's read: at most 100 documents, numbered in order, choices only of those documents, at most 20 passages, and each setting within its slider's range. A saved pile that fails the check gives way to the made-up memos.

The clusters, which paragraphs are suggested, and asking before work is lost are also only tested. The tests that go beyond fixed examples are these:

- **Words** are compared with a plain model, on drawn text and on every short run of each kind of character. Every character up to U+1FFFF is also tried alone, apart from the invisible ones and two voicing marks.
- **Amounts** are tried in every pair of 48, with and without each sign and decimal point. Two have identical wording only if they're the same, and just the parts that differ are highlighted. Each full-width form and apostrophe is compared with its plain one, in 99 settings.
- **An email** gives exactly its author's text, in 280 mixes of headers, encodings, attachments and line endings, and drawn texts keep their wording. Drawn messages, with each paragraph sent in one of 11 ways among blank parts and attachments, are refused if any is only in HTML, and are otherwise whole.
- **Highlights** mark as few words as possible, on drawn pairs of up to 1,200 words. On long drawn tables of figures, one run that's added or dropped is 1 difference, and a few cuts and changes that are far apart are that many.
- **The warning about symbols** is compared with a plain model, on drawn pairs that differ in their words, symbols, punctuation and ignored passages.
- **Suggestions** are compared with a plain model, on drawn piles and lists with many ties.
- **A paste** is read as it looks, on drawn pastes with spaces and invisible characters around the dashes. **A file** is tried in nine formats, and under each of a web page's names.
- **model.tests** is a plain version of the whole method, which shares no logic with the page. Signatures, outcomes, thinning and clusters are compared with it on drawn piles and settings, and all but clusters with drawn passages too. Thinning is also compared with drawn choices.
- **The page** is compared with that model on 16 drawn piles of up to 8 documents: the results and their download, the four stages of a pair, and removing, editing and undoing. The results and the stages are also compared with passages ignored, and the results again with the switch off. The thinning list is compared after each of three choices. Raise `page_seeds` for a longer search.

The odds curve, the words' shading, the ticks of a scrambling, large clusters and scrolling to a difference have fixed examples only. The expected figures for the made-up memos came from a separate Python version of the method, which isn't in the project, apart from the shading around `$`, which was worked out by hand, and those with passages ignored, which came from the owner's cases or were worked out by hand.

## Stet's parts

It uses the starter's look, data_table, diff_view, tabs, dialog, toasts, uploads and icons, and extra/mime to read emails. These were left:

- diff_view draws "Compare every character", but not the side-by-side highlights, which have to ignore capitals and punctuation as the count does.
- diff, since past 500 changed words it may mark far more than it needs to, as it does in a table of figures.
- combobox, since a plain select is enough to choose among a few dozen documents.
- tooltips, since the only hints are an icon's name or a title in full, which `title` gives.
- extra/undo, since it restores a whole earlier pile, and undoing a removal here keeps the edits made since.
