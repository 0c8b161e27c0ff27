# Reviews

## 2027-01-09, of commit a296020

Three bugs, and some gaps for the owner to decide. All were seen in the built site, in Chromium, at the default settings.

### What was tried

- **Counts and thinning.** 350 random steps on 14 piles, mixing choices with edits, additions, removals, Undo, settings and reloads. After each, the download's counts and the thinning list matched a separate model, which took just the shared buckets from the page.
- **Input.** About 50 emails and files, with nested parts, attached emails, seven character sets, and some cut short. Twenty pairs with odd signs, ligatures, line endings and markup.
- **Doing things twice.** Double clicks on choosing, removing, undoing and ignoring, ten removals undone together, and an Undo into a full pile.
- **Size.** 100 documents of 40 KB each, in Latin, Cyrillic, Chinese and Thai letters and in figures. A choice took 0.3 seconds at most, and adding or removing took 2 to 5. The slowest step was 6 seconds, to draw the phrases of two documents of figures. When storage was full, the page said so, and a reload asked first.

### Bugs, worst first

**1. Part of an email's message is dropped without a word, so different emails are "exact copies".**

Add this as lunch.eml, and the same with "Close the north span today." in the HTML part as span.eml.

    From: ann@example.com
    Content-Type: multipart/mixed; boundary=B

    --B
    Content-Type: text/plain

    Please see my note below.
    --B
    Content-Type: text/html

    <p>Lunch is at noon on Friday.</p>
    --B--

- *Right answer:* each is refused, or its title says that a part wasn't compared. The HTML is the rest of the message, and not an "HTML version" of the plain text. README.md leaves out only headers, that version and attachments, and has the title warn of attachments.
- *What it did:* added "lunch.eml" and "span.eml", with no warning, each as just "Please see my note below." Thinning sets 2 aside as an "Exact copy", and the exact check says "These are exact copies". An HTML part between two plain ones is lost in the same way.

**2. A double click on a passage's remove button removes the next passage too, for good.**

List "Sent from my phone", "Not for public release" and "City of Port Alder". Double-click the first one's remove button. In a test, that's `tab.double_click("Remove passage 1")`.

- *Right answer:* only the first goes. README.md says that removing one leaves the others, and a double click on a document's remove button takes just that document.
- *What it did:* left only "City of Port Alder", with clicks from 30 to 450 ms apart. There's no notice and no Undo, so the second passage is lost, and its words count in every result again.

**3. Some HTML files are compared as text, so unrelated pages are near duplicates.**

Add this as lunch.html, and the same with "Close the north span today." as span.html.

    <?xml version="1.0" encoding="UTF-8"?>
    <!DOCTYPE html PUBLIC "-//W3C//DTD XHTML 1.0 Strict//EN" "http://www.w3.org/TR/xhtml1/DTD/xhtml1-strict.dtd">
    <html xmlns="http://www.w3.org/1999/xhtml"><body><p>Lunch is at noon on Friday.</p></body></html>

- *Right answer:* both are refused, as they are without their first line. README.md says that HTML is refused.
- *What it did:* added both. They share 32 of 47 phrases (68%), all from markup, and thinning sets 2 aside. It's the same with `<!-- saved from url=(0014)about:internet -->` as the first line. A .htm file that begins with `<meta`, and a page saved as .mht, were also added with their markup.

### For the owner to decide

Each of these is a stated limit, follows a ticket's words, or has no rule. Each could still mislead a reporter.

1. **"Only ignored passages differ" can be false.** Add "Lead was >5 parts per billion. Sent from my phone" and "Lead was <5 parts per billion.", and ignore "Sent from my phone". That's the heading, nothing is highlighted, and 2 is set aside. The ticket on passages asked for those words. But without the footer, the heading would warn that symbols differ. Should it warn here too?
2. **A choice doesn't take over all the copies, as TICKET.md says it does.** This is README.md's open question. In the made-up memos, keep 2 instead and then 1 instead: 3 leaves the list and stays, and nothing says why. A copy came back like that after 31 of 110 random choices, on piles made to be near the threshold. It errs on the side of keeping.
3. **A changed tick or sign isn't highlighted.** "☒ Approved ☐ Denied by the city council" and "☐ Approved ☒ Denied by the city council" share 100%, and one is set aside. The same goes for `(500)` and `500`, `500-` and `500`, `-US$500` and `US$500`, and `10⁻³` and `10³`. The heading says that symbols may differ, and "Compare every character" shows them. Earlier tickets settled some of these, but not ticks on a form.
4. **Emails with a stock plain-text part are "exact copies".** Two whose plain part is "This message needs an HTML viewer.", with different HTML versions, are called that, and nothing in their titles warns her. So are two cover notes with different attachments, though their titles do warn.
5. **An email that's cut short is taken as whole.** Cut a multipart email in the middle of its plain part, after "The inspector found that the bridge is safe for cars". It's added with no warning, though its closing boundary is missing. The whole one, which goes on "but not for school buses", is then set aside for it. Should it be refused, as one with damaged base64 is?
