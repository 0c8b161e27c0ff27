# Spotting Nearly Identical Documents

A web page that shows a reporter why software pairs two versions of a document, or misses them. It takes her samples through overlapping phrases, MinHash signatures and buckets, and then checks every pair exactly. It has no server, and uploads nothing.

    stet run --watch    # serves it at http://127.0.0.1:8080
    stet test
    stet prove
    stet release        # writes the site to site/dist

It's written in Stet, whose pages are experimental. It has only been tried in Chromium.

## Using it

- **Results** opens on 24 made-up memos. It shows the near duplicates, missed pairs and false leads, what thinning would set aside, the odds that your settings give, and a table of every pair to search or download.
- **Follow a pair** takes any two documents through four stages: phrases, signatures, buckets and the exact check, which highlights the passages that differ. Click a bucket's number to see the scrambling that it came from, and a phrase there to find it in the text.
- **Documents** takes your own samples, as text files or as a paste with a line of `---` between them.
- **The settings** stay beside every screen. "Scramble again" shows how much of a result was luck.

## What its words mean

- **Wording** is a document's words in order. Capitals, spacing, punctuation and symbols aren't part of it, so `$500` and `-€500` are the same word, though "Compare every character" shows the difference. An apostrophe or a number's separator inside a word does count. In Chinese, Japanese, Thai and other scripts without spaces, each character is a word.
- **The threshold** is a percentage: the phrases that both documents have, out of those that either has. A repeated phrase counts once, and a tie meets the threshold. The exact check shows how many shared phrases that takes.
- A pair that meets the threshold is a **near duplicate** if it shared a bucket, and a **missed pair** if it didn't. One that shared a bucket and falls short is a **false lead**.
- A document is **too short** if it has fewer words than one phrase. It has no signature, so it's never paired, even with a copy of itself.

A pile holds up to 100 documents of 40 KB each. With both limits reached, cutting it into phrases holds up the page for two or three seconds. The pile and the settings are kept in the tab's session storage, so they outlast a reload, and a browser that restores a closed tab may restore them too. "Remove all" erases the documents.

## The rules that it keeps

These are proved, for any documents and settings, of every call that returns.

| Rule | Where, in site/src |
|-|-|
| Documents with identical wording get identical signatures, share a bucket in every band, and are called near duplicates, unless they're too short. | report.stet |
| A pair is called a near duplicate or a missed pair exactly when its true count of shared phrases meets the threshold. The hashes have no part in that count. | report.stet, phrases.stet |
| Every document is either compared or listed as too short, and only its number of words decides which. Every pair of the compared ones is judged once. | corpus.stet, report.stet |
| A signature has the smallest phrase number under each scrambling, and two documents share a bucket exactly when a whole band agrees. | signatures.stet, buckets.stet |
| A pair's rounded percentage is never on the wrong side of the threshold. | phrases.stet |
| Thinning sets a document aside only if it keeps another that meets the threshold with it. | thinning.stet |

The rest is only tested:

- Finding the words in a text, which all of those rules rest on.
- That the scramblings are fair, so that the odds are right, and that thinning does set the copies aside.
- The highlighted passages, the clusters, the suggested bands, and reading a paste.
- All that the page draws and does. Page tests read back its figures, lists and drawings. The expected figures for the memos came from a separate Python version of the method, which isn't in the project.

## Stet's parts

It uses the starter's look, data_table, diff_view, tabs, dialog, toasts, uploads and icons. These were left:

- diff_view draws "Compare every character", but not the side-by-side highlights, which have to ignore capitals and punctuation as the count does.
- combobox, since a plain select is enough to choose among a few dozen documents.
- tooltips, since the only hints are an icon's name or a title in full, which `title` gives.
- extra/undo, since it restores a whole earlier pile, and undoing a removal here keeps the edits made since.
