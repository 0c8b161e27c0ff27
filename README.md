# Spotting Nearly Identical Documents

This web page is for a reporter who is about to let software thin out a document dump. It shows her, on a few dozen samples, why the software pairs two versions of a document or misses them.

Such software takes a shortcut called MinHash. It cuts each document into overlapping phrases, boils those down to a short signature, and only compares documents whose signatures land in the same bucket. The page shows each of those stages, and then counts every pair exactly to see what the shortcut got wrong. It has no server, and it uploads nothing.

## Running it

You need Stet and Node 22.15 or later. Stet's pages are experimental, and this one has only been tried in Chromium.

    stet run --watch    # serves the page at http://127.0.0.1:8080
    stet test           # runs the tests, some of them in Chromium
    stet prove          # proves the claims
    stet release        # writes the site to site/dist

## An example

The page opens on 24 made-up memos. To try your own, go to **Documents**, paste these four into the first box, and click "Add 4 documents". They replace the memos.

```
Inspectors found deep cracks in the north span,
and the city will close the bridge on Friday.
---
Inspectors found ordinary wear in the north span,
and the city will close the bridge on Friday.
---
Lunch is at noon on Friday in the staff room.
---
Approved.
```

**Results** now says "The buckets picked 1 of 3 pairs for a closer look", and counts 1 near duplicate, 0 missed pairs and 0 false leads. It also says "Thinning would set aside 1 of 4 documents", and that one is document 2. "Approved." is listed as too short to compare.

Click **Follow a pair** to see why documents 1 and 2 were paired. The button at the foot of each stage leads to the next.

1. **Phrases** cuts each document into 15 phrases of three words. It starts at "inspectors found deep", which only the first one has.
2. **Signatures** numbers the phrases, scrambles the numbers in 24 ways, and keeps each document's smallest every time. The two agree in 16 of the 24 places.
3. **Buckets** splits each signature into 8 bands of 3 numbers. Bands 6 and 8 agree in full, so the pair shares two buckets, and one is enough for a closer look.
4. **Exact check** finds that they share 11 of 19 phrases, or 57%, which meets the threshold of 50%. It highlights "deep cracks" and "ordinary wear", which is the change that thinning would have hidden.

The settings stay beside every screen. Lower "Bands" to 5, and the two never share a bucket, so they become a missed pair. Reset the settings and raise "Threshold" to 60%, and they become a false lead. "Scramble again" shows how much of a result was luck.

## What is proved, and what is only tested

The statements below are proved for any documents and settings, in the files of site/src that they name. The proofs have three gaps, which only tests cover.

- **They start from a document's text as the page holds it.** They don't cover getting that text out of a paste, a file or an email.
- **They cover the calculations, and not the screen.** They don't show that a button asks for the right thing, that her settings, choices and passages are the ones used, or that the page shows an answer truly. That includes labels such as "Exact copy", the exact check's headings and its warning about symbols.
- **They say that an answer is right, and not that one always comes.** Only the finding of words is proved never to crash.

### Proved

- **Identical wording is always found.** Two documents with identical wording, or identical remaining words, get identical signatures, share a bucket in every band, and are called near duplicates, unless they're too short. It's only tested that a retyped copy has identical wording. (report.stet)
- **The exact count decides.** A pair is called a near duplicate or a missed pair exactly when its true count of shared phrases meets the threshold. Two phrases match exactly when they match word for word. The percentage is rounded down, and is never on the wrong side of the threshold. (report.stet, phrases.stet, words.stet)
- **No document is overlooked.** Each is either compared or listed as too short, and only its number of remaining words decides which. Every pair of the compared ones is judged once. (corpus.stet, report.stet)
- **Signatures and buckets follow the method.** A signature has the smallest phrase number under each scrambling, and two documents share a bucket exactly when a whole band agrees. When the page suggests other bands for a pair, they would reverse whether it shares a bucket. It's only tested that the numbering and scrambling are fair enough for the odds to be right, and that the page finds the closest such bands. (signatures.stet, buckets.stet)
- **No letter or digit is lost.** Each is in a word, and the words come in order. A run of them isn't split, except at a character that's a word by itself, and a word has no space or symbol in it, unless it's a sign by itself. Each currency sign, % and minus is a word, and a period that begins a figure is never left out. Recognizing those signs and periods is only tested, even for $ and %, and so it's only tested that different amounts have different wording. The same goes for which apostrophes, periods and commas stay in a word, and, beyond ASCII, for which characters are letters or words by themselves and which spellings match. (words.stet)
- **Just the listed passages are ignored.** A word is ignored exactly when it's inside a whole occurrence of a passage, whatever the list's order, and with no passages every word remains. Phrases are cut from just the remaining words, and no text is changed. So at the same settings, two piles with the same remaining words have the same phrases, signatures and outcomes. It's only tested that they're thinned alike, and that turning the switch off leaves every word. (matching.stet, corpus.stet, report.stet)
- **The list of passages keeps its limits.** A passage is refused exactly when it breaks one or has a listed passage's wording, and then nothing changes. Otherwise it joins the list and the switch goes on. Removing one leaves the others, and the switch doesn't change the list. The reason for a refusal, and which passage a click removes, are only tested. (boilerplate.stet)
- **Thinning follows its rule,** which is given below. Whatever she chooses, nothing is set aside unless a near duplicate of it is kept, and the document that she chose last is never set aside. No two kept documents have identical wording or identical remaining words, unless they're too short. (thinning.stet)
- **Changing the pile harms no other document.** Adding, editing, removing and undoing leave the others as they were, with their numbers. A change is refused only for lack of room or a text that's too long, and then nothing changes. If there's room, Undo brings back every removed title and text, with their numbers if all of those are still free. It's only tested that an Undo with no room stays on offer. (documents.stet)
- **Her choices stay in order.** Choosing a document makes it her newest choice, and neither that nor forgetting changes any document. Removing or replacing a document drops just its own choice, and adding, editing and undoing drop none. It's only tested that choices outlast a reload and changes to the settings or passages, and that they change no count or outcome. (documents.stet)
- **A followed pair agrees with the results,** in its counts, outcome, phrases and signatures. Its count with nothing ignored is only tested. (trace.stet)
- **Highlighting loses no text.** A text's highlighted, struck and plain pieces add up to the whole of it. The differences between two lists of words come in order, and outside them both lists have the same words. It's only tested that the differences are as small and as few as the rules say, and that the right words are highlighted or struck. (highlights.stet, differences.stet)

The compiler also checks that the page's code can't use Http or load from an address, and that only desk.stet can save (package.stet). That doesn't cover links or style sheets.

### Only tested

The clusters, the suggestions, asking before work is lost, saving for the tab alone and erasing with "Remove all" are only tested too. These tests go beyond fixed examples:

- model.tests is a plain version of the whole method, which shares no logic with the page. Signatures, outcomes, thinning and clusters are compared with it on random piles and settings. All but the clusters are also tried with random passages, and thinning with random choices.
- The page's screens and its download are compared with that model on 16 piles of up to 8 documents. Raise `page_seeds` for a longer search.
- Words, suggestions, the warning about symbols and the number of highlighted words each have a plain model of their own, and are compared with it on random input.
- Pastes, files and emails are built from a known text in many ways. Each has to give back that text, or else be refused.
- Amounts are tried in pairs, with and without each sign and decimal point, and just the parts that differ have to be highlighted.

The odds curve, the words' shading, the ticks of a scrambling, large clusters, a text's direction and scrolling have fixed examples only, and the example above is one of the tests.

Most of the expected figures for the made-up memos came from a separate Python version of the method, which isn't in the project. The others, such as those with passages ignored, were worked out by hand or given as requirements.

## The rules

### Documents

- A pile holds up to 100 documents of 40 KB each. They come from a paste with a line of `---` between them, from text files, or from emails.
- A file whose name ends in .eml is an email. One whose name ends in .html, .htm, .xhtml, .mht or .mhtml is refused, whatever it holds. Capitals make no difference to either. Any other file has to be plain UTF-8 text, so UTF-16, RTF and PDF are refused.
- An email's text is its plain-text body, decoded as a mail program would show it, without its headers, HTML version or attachments. The body may be up to 40 KB once it's decoded, and the file up to 10 MB (10,000,000 bytes). A pasted email is just text.
- An email's title is the file's name, with an ending like "(1 attachment not compared)" if it has any. Pictures in the message, digital signatures, invitations and attached emails count as attachments.
- An email is refused if it has no plain-text body, or only a blank one, or if any of its message is only in HTML, whether that's words or a picture. So a plain footer doesn't save an HTML message. An HTML alternative, an HTML attachment and a part that shows nothing are no reason to refuse.
- An email is also refused if its body can't be decoded without guessing. That's when its encoding is damaged or unknown, its bytes don't fit its character set (UTF-8, if it names none), or its headers don't end at a blank line.

### Wording

- A document's **wording** is its words in order. Capitals, spacing, punctuation, symbols and invisible characters aren't part of it, except as follows.
- An apostrophe inside a word counts, whether it's typed as ', ’, ‘ or ʼ. So does a period or comma between two of the digits 0 to 9.
- A period directly before a digit begins that figure, as in `.5`, unless it directly follows a letter, a digit or a period, as in `No.5`.
- Each currency sign, % and minus is a word by itself, and so is a numeral such as ½, ² or ①.
- A minus is a hyphen, an en dash or −, which are all the same word. It comes directly before a figure, or before a currency sign and its figure, as in `-5`, `-.5`, `-½`, `-$5` and `-$ 5`. It doesn't directly follow a letter, a numeral, % or another dash, so `COVID-19` and `5%-10%` have none.
- Full-width digits, periods and signs count as the plain ones, but the full-width comma is punctuation.
- In Chinese, Japanese, Thai, Lao, Khmer and Burmese, each character is a word. So is a radical, which a PDF may give in place of a Chinese character, and it matches that character if Unicode pairs the two.

### Results

- A pair's share is the percentage of phrases that both documents have, out of those that either has. The **threshold** is the share that a pair has to reach. A repeated phrase counts once, and a tie meets the threshold. The exact check shows how many shared phrases that takes.
- A pair that meets the threshold is a **near duplicate** if it shared a bucket, and a **missed pair** if it didn't. One that shared a bucket and falls short is a **false lead**.
- A document is **too short** if it has fewer remaining words than one phrase. It has no signature, so it's never paired, even with a copy of itself.
- Results also shows the odds that the settings give, and a table of every pair to search or download. A cluster of more than 8 documents shows its counts of each outcome in place of threads, and opens to a table of those pairs.

### Following a pair

- A bucket's number leads to the scrambling that it came from, and a phrase there leads to its place in the text.
- Both texts are shown whole, and each runs in the direction of its first letter.
- A **difference** is an unbroken run of words that were added, dropped or replaced, and ignored words in the middle don't make it two. The exact check counts the differences. Previous and Next bring each into view on both sides, and go round at the ends.
- Highlights mark the fewest words, however long or unlike the texts are. Dropping or adding one unbroken run, of any length, is 1 difference. If it could be marked in several places, whole sentences are preferred, and then whole lines.
- A **symbol** is a character that Unicode classes as one and that isn't wording, such as >, + or ☒. The exact check says "Symbols differ too, and may not be highlighted." exactly when one is added, dropped, changed, reordered, or moved past a word that's neither highlighted nor struck. One between two ignored words doesn't count.
- "Compare every character" compares everything, including ignored words.

### Passages to ignore

A disclaimer or a footer can make different documents look alike, so she can list **passages** to ignore, under Documents.

- The list starts empty, and holds up to 20 passages, of at least 3 words and at most 40 KB each. One that breaks a limit, or has a listed passage's wording, is refused with the reason. Each says how many documents have it, even while the switch is off.
- The switch, "Ignore passages", is in the settings while the list has passages, and adding one turns it on. "Remove all" and "Reset the settings" leave both the list and the switch alone.
- A word is ignored exactly when the switch is on and it's inside a whole occurrence of a listed passage's wording, whenever its document was added or edited. Occurrences are found in the full wording, so they may overlap, and one passage never makes or spoils another's match.
- The **remaining words** close up, so a phrase can span a footer. Every result is what it would be if the documents held only those words, but no document's text is changed.
- Results says how many words are ignored, in how many documents, and how many each document that's too short has lost. A followed pair has its ignored words struck through and never highlighted, and its exact check then also gives the count with nothing ignored.
- A click or a double click never removes two passages. A second click in the same place within half a second removes nothing.
- The page suggests paragraphs of 8 words or more whose wording is a whole paragraph in at least 3 documents, unless a listed passage contains them. Lines that look blank divide paragraphs. It shows five at most, ordered by most documents, then most words, then first in the pile. It never applies one by itself, since a form letter can be the story.

### Thinning

- "Keep this one instead", on a row of the thinning list, makes that document her newest **choice**. A choice changes only thinning.
- Thinning goes through her choices, newest first, and then the other documents in the pile's order. Each one stays unless it's a near duplicate of one that has stayed, and then it's set aside for the first of those. So with no choices the earliest version stays, and a copy that makes a missed pair with her choice isn't set aside for it.
- The rows are in the pile's order. One that names a chosen document says "(your choice)", and "What's different" shows the kept document as A.
- A choice lasts through edits and additions, and any change to the settings or the passages. One that a newer choice overrules, or whose document is too short, waits and counts again when it can.
- Removing a document drops its choice, as does replacing the made-up memos. Undo doesn't bring the choice back, and a new document that takes the number isn't chosen.
- "Forget my choices" drops them all. It's in the thinning section while she has any, even if nothing is set aside. That section needs two documents that are long enough to compare.

### Keeping her work

- The pile, her choices, the passages and the settings are kept in the tab's session storage. So they outlast a reload, and a browser that restores a closed tab may restore them too. "Remove all" erases the documents, but not a passage that was listed from one.
- What's saved is checked as it's read. It has to have at most 100 documents, numbered in order, choices only of those, at most 20 passages, and each setting within its slider's range. A saved pile that fails gives way to the made-up memos.
- Undo is offered for ten seconds after documents are removed, even by "Remove all". One that would overfill the pile waits until she makes room and tries again, or dismisses it. A saved edit, a passage's removal and "Forget my choices" can't be undone.
- Escape, Back and a reload ask first while the editor has changes. A reload also asks while there's a paste or a passage in its box, an Undo that's waiting for room, or a pile, choice or list that the browser had no room to save. A phone may not ask at a reload.
- Notices make one row at the foot of the window, newest first, which scrolls sideways. They never cover the settings on a wide screen, and on a narrow one the settings scroll under them with the rest of the page.
- Spell checking is off wherever she types, since some browsers do it on a server.

## Limits

- With 100 documents of 40 KB, adding, editing or removing one holds up the page. That takes two or three seconds for English, and five or six for Chinese, Thai or tables of figures, with or without a full list of passages.
- Symbols aren't wording, so `>5` matches `<5` in every count, and only the exact check warns of it. Punctuation gets no warning, so only "Compare every character" tells `(500)` from `500`. The same goes for a dash that isn't a minus, as in `- 500`, `-US$500` and `温度-5`.
- The fewest words needn't be the edit that was made. So highlights may split an added sentence, where the texts differ elsewhere too. In a table, the figures between a long cut and a change that's close to it may be matched with some in the cut, which gives more differences and can leave the new figure unmarked.
- Capitals follow Unicode's default rules, which pair neither ı with I nor i with İ, so a Turkish text doesn't match its copy in capitals. Nor do Greek or French capitals that drop their accents.
- A word that's hyphenated across two lines is two words.
- A pasted document's own line of `---`, as in Markdown, splits it in two. The button counts the documents first, and a file is never split.
- HTML under another name is refused only if it begins with `<!doctype html` or `<html`. Otherwise it's compared with its markup.
- Two emails with the same body are exact copies, whatever is attached, and thinning sets one aside. Only their titles say that there were attachments. Stock plain text, such as "This message needs an HTML viewer.", is taken as the body, and so is text that's cut short.
- A passage has to match word for word, so one that's reworded or badly scanned isn't ignored.
- Only whole paragraphs are suggested and counted, so a footer with no blank line above it has to be pasted in. Once a suggestion is listed, it's ignored wherever it appears, which may be in more documents than it said.
- Undo keeps the removed documents' order. So if a new document has taken one's number, those that come back after it may move up a number too.
- A new tab has its own pile, so a link to her pair shows the made-up memos with those numbers there.
- A long title with no spaces overflows a phone's screen in a followed pair's "too short to compare" warning.

## Stet's parts

The page uses the starter's look, data_table, diff_view, tabs, dialog, toasts, uploads and icons, and it reads emails with extra/mime. It does without these:

- diff_view draws "Compare every character", but not the side-by-side highlights, which have to ignore capitals and punctuation as the count does.
- diff may mark far more than it needs to past 500 changed words, as it does in a table of figures.
- combobox isn't needed, since a plain select is enough for a few dozen documents.
- tooltips aren't needed, since the only hints are an icon's name or a title in full, which `title` gives.
- extra/undo restores a whole earlier pile, and undoing a removal here keeps the edits made since.
