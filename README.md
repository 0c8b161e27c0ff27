# Spotting Nearly Identical Documents

A web page that shows a reporter why software pairs two versions of a document, or misses them. It takes her samples through overlapping phrases, MinHash signatures and buckets, and then checks every pair exactly. It has no server, and uploads nothing.

    stet run --watch    # serves it at http://127.0.0.1:8080
    stet test
    stet prove
    stet release        # writes the site to site/dist

It's written in Stet, whose pages are experimental. It has only been tried in Chromium.

## Open questions for the owner

The spec doesn't settle these. Each says what the page does today, and then the alternative.

1. **Should signs and symbols be wording?** `$500` and `-$500` are the same word, and so are `.5` and `5`. Such a change is never highlighted, and shows only under "Compare every character". Counting them would catch it, but a retyped copy would less often match in full.
2. **Should an email's headers count?** An .eml file is compared as it stands, so two short, unrelated emails can be near duplicates by their headers alone. The page could read just the body, or refuse such files.
3. **Should she be able to get more back?** Undo is offered for ten seconds after a removal, even after "Remove all", and a saved edit can't be undone. Keeping old text for longer would also keep confidential text for longer.
4. **Should a link work in a new tab?** A new tab has its own pile, so a link to her pair shows the made-up memos with those numbers. Sharing the pile would mean saving it beyond the tab.
5. **Should capitals be matched more loosely?** A Turkish text doesn't match its copy in capitals, since ı isn't paired with I, nor i with İ. Nor do Greek or French capitals that drop their accents match. Ignoring those marks would make some different words the same.
6. **Should more retyped forms match?** A word that's hyphenated across two lines is two words. `１．５` isn't `1.5`, and only ' and ’ are apostrophes. Each of these lowers a pair's share a little.
7. **Should a paste have another separator?** A document's own line of `---`, as in Markdown, splits it in two. The button counts the documents first, and a file is never split.
8. **Should Undo keep numbers or order?** If a new document has taken a removed one's number, the ones that come back after it may move up a number too. Keeping their numbers would reorder them, which changes the one that thinning keeps.

## Using it

- **Results** opens on 24 made-up memos. It shows the near duplicates, missed pairs and false leads, what thinning would set aside, the odds that your settings give, and a table of every pair to search or download.
- **Follow a pair** takes any two documents through four stages: phrases, signatures, buckets and the exact check, which highlights the passages that differ. Click a bucket's number to see the scrambling that it came from, and a phrase there to find it in the text.
- **Documents** takes your own samples, as text files or as a paste with a line of `---` between them. A file has to be plain UTF-8 text, so UTF-16, RTF, PDF and HTML are refused.
- **The settings** stay beside every screen. "Scramble again" shows how much of a result was luck.

## What its words mean

- **Wording** is a document's words in order. Capitals, spacing, punctuation and symbols aren't part of it, so `$500` and `-€500` are the same word, though "Compare every character" shows the difference. A fraction, a raised digit or another such numeral, as with ½, ² and ①, is a word by itself. An apostrophe inside a word does count, and so does a period or comma between two of the digits 0 to 9. Invisible characters, such as soft hyphens, don't. Capitals follow Unicode's default rules, which don't pair Turkish ı with I. In Chinese, Japanese, Thai, Lao, Khmer and Burmese, each character is a word. So is a radical, which a PDF may give in place of a Chinese character, and it matches that character if Unicode pairs the two.
- **The threshold** is a percentage: the phrases that both documents have, out of those that either has. A repeated phrase counts once, and a tie meets the threshold. The exact check shows how many shared phrases that takes.
- A pair that meets the threshold is a **near duplicate** if it shared a bucket, and a **missed pair** if it didn't. One that shared a bucket and falls short is a **false lead**.
- A document is **too short** if it has fewer words than one phrase. It has no signature, so it's never paired, even with a copy of itself.

A pile holds up to 100 documents of 40 KB each. With both limits reached, cutting it into phrases holds up the page for two or three seconds. The pile and the settings are kept in the tab's session storage, so they outlast a reload, and a browser that restores a closed tab may restore them too. "Remove all" erases the documents.

Work that isn't saved isn't dropped without a question. Escape, Back and a reload ask while the editor has changes. A reload also asks while there's a paste in the box, a pile that the browser had no room for, or an Undo that's waiting. An Undo that would overfill the pile waits until she makes room and tries again, or dismisses it. A phone may not ask at a reload.

## The rules that it keeps

These are proved, for any documents and settings, of every call that returns.

| Rule | Where, in site/src | Where the proof stops |
|-|-|-|
| Every letter and digit of a text is in a word. Words come in order, never take in a space or a symbol, and don't part between two letters or digits, except at a character that's a word by itself. Finding them can't panic. | words.stet | Beyond ASCII, which characters are letters or words by themselves, and how a word is spelled, are only tested. So is which apostrophes, periods and commas stay in a word. |
| No word's spelling has a space in it, and two phrases match exactly when they match word for word. | words.stet, phrases.stet | |
| Documents with identical wording get identical signatures, share a bucket in every band, and are called near duplicates, unless they're too short. | report.stet | That a retyped copy has identical wording is only tested. |
| A pair is called a near duplicate or a missed pair exactly when its true count of shared phrases meets the threshold. The hashes have no part in that count. | report.stet, phrases.stet | |
| Every document is either compared or listed as too short, and only its number of words decides which. Every pair of the compared ones is judged once. | corpus.stet, report.stet | |
| A signature has the smallest phrase number under each scrambling, and two documents share a bucket exactly when a whole band agrees. | signatures.stet, buckets.stet | The hashes themselves, and that they're fair enough for the odds to be right, are only tested. |
| A pair's percentage is rounded down, and is never on the wrong side of the threshold. | phrases.stet | |
| Thinning sets a document aside exactly when it's a near duplicate of an earlier one that's kept, and names the first of those. A missed pair sets nothing aside, and no two compared documents that are kept have identical wording. | thinning.stet | |
| Adding, editing, removing and undoing leave every other document as it was, with its number. The pile refuses a change only for lack of room or a text that's too long, and then nothing changes. If there's room, Undo brings back every removed title and text, with their numbers if all of those are still free. | documents.stet | That each button asks for the right change, and that a refused Undo stays on offer, are only tested. |
| A followed pair has the same counts, outcome, phrases and signatures as it has in the results. Its highlighted and plain passages make up each document's whole text. | trace.stet | Which words are highlighted is only tested. |
| Bands that are suggested would reverse whether the pair shares a bucket. | buckets.stet | That some are found, and are the closest, is only tested. |

The compiler also checks that the page's code can't use Http or load from an address, and that only desk.stet can save (package.stet). That doesn't cover links or style sheets. That it saves for the tab alone, and that "Remove all" erases, are tested.

A saved pile and saved settings are checked as they're read: at most 100 documents, numbered in order, and each setting within its slider's range.

No proof covers what the page draws, the clusters, reading a paste or a file, or asking before work is lost. The tests that go beyond fixed examples are these:

- **Words** are compared with a plain model, on drawn text and on every short run of each kind of character. Every character up to U+1FFFF is also tried alone, apart from the invisible ones and two voicing marks.
- **Highlights** mark as few words as possible, on drawn pairs. Past 500 changed words the diff library may mark more than it needs to, and just one such pair is tested.
- **A paste** is read as it looks, on drawn pastes with spaces and invisible characters around the dashes. **A file** is tried in nine formats.
- **model.tests** is a plain version of the whole method, which shares no logic with the page. Signatures, outcomes, thinning and clusters are compared with it on drawn piles and settings.
- **The page** is compared with that model on 16 drawn piles of up to 8 documents: the results and their download, the four stages of a pair, and removing, editing and undoing. Raise `page_seeds` for a longer search.

The odds curve, the words' shading and the ticks of a scrambling have fixed examples only. The expected figures for the made-up memos came from a separate Python version of the method, which isn't in the project.

## Stet's parts

It uses the starter's look, data_table, diff_view, tabs, dialog, toasts, uploads and icons. These were left:

- diff_view draws "Compare every character", but not the side-by-side highlights, which have to ignore capitals and punctuation as the count does.
- combobox, since a plain select is enough to choose among a few dozen documents.
- tooltips, since the only hints are an icon's name or a title in full, which `title` gives.
- extra/undo, since it restores a whole earlier pile, and undoing a removal here keeps the edits made since.
