// The screen that lists the documents.
import icons { Icon }
import widgets/toasts
import ./desk
import ./documents { Document }
import ./editor { Editor }
import ./ignore_list { IgnoreList }
import ./intake { Intake }
import ./samples

pub live is_undo_waiting = bring_back.running

pub view Shelf() {
  live all = desk.pile.documents

  <Intake/>
  <IgnoreList/>
  <section class="shelf" tabindex="-1">
    <header class="row">
      <h2>"{@all.size.with_noun("document", "documents")} in the pile"</h2>
      if desk.memos_left.is_empty() {
        <button on.click={add_memos()}>"Add the made-up memos"</button>
      }
      if not @all.is_empty() { <button on.click={remove(@all)}>"Remove all"</button> }
    </header>
    if @all.is_empty() {
      <p class="empty">"Paste a few samples above, or try the made-up memos."</p>
    }
    <ul class="cards">
      for document in @all { <Card document={document}/> }
    </ul>
  </section>
}

fn add_memos() {
  desk.add(samples.memos) catch refusal { toasts.show(refusal.explain(), kind: :error) }
}

action remove(unwanted: List<Document>) {
  overlap if running

  desk.remove(unwanted)
  what = match unwanted {
    [only] => "“{only.title}”"
    else => "{unwanted.size} documents"
  }

  if await toasts.show_with_button("Removed {what}.", "Undo") { bring_back(unwanted, what) }
}

// These may be her only copies, so they stay on offer until they fit or she dismisses the notice.
action bring_back(removed: List<Document>, what: Text) {
  overlap if running

  loop {
    desk.put_back(removed) catch refusal {
      notice = "Make room to bring back {what}. {refusal.explain()}"
      if await toasts.show_with_button(notice, "Try again", kind: :error, duration: 0s) { continue }
    }

    return
  }
}

view Card(document: Document) {
  var is_editing = false

  live corpus = desk.findings.corpus

  <li>
    <h3>{document.name()}</h3>
    <p>{document.text.first_chars(300)}</p>
    <footer>
      if @corpus.position(document.id) is some(at) {
        <small>{@corpus.entries[at].phrases.size.with_noun("phrase", "phrases")}</small>
      } else {
        <small class="badge warning">"Too short to compare"</small>
      }
      <button
        class="ghost icon small"
        aria-label="Edit {document.name()}"
        on.click={@is_editing = true}
      >
        <Icon name={icons.pencil}/>
      </button>
      <button
        class="ghost icon small"
        aria-label="Remove {document.name()}"
        on.click={remove([document])}
      >
        <Icon name={icons.trash}/>
      </button>
    </footer>
    if @is_editing {
      <Editor document={document} on.close={@is_editing = false}/>
    }
  </li>
}
