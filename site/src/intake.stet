// The form that adds documents, from a paste, text files or emails.
import icons { Icon }
import uploads
import widgets/toasts
import ./blanks { looks_blank }
import ./desk
import ./documents { Sample }
import ./files
import ./samples

// These outlast the form, so that a look at another screen doesn't lose a paste.
var pasted = ""
var replaces_memos = true

var problem: Text? = none

pub live has_paste = not looks_blank(@pasted)

pub view Intake() {
  live waiting = samples.from_paste(@pasted)

  fn submit() {
    if add(@waiting) { @pasted = "" }
  }

  <section class="intake">
    <h2>"Add your own samples"</h2>
    <p class="lede">
      "Nothing is uploaded. Your documents stay in this browser, and only this tab can see them."
    </p>
    <uploads.DropZone on.files={add_files(value)}>
      <form on.submit={submit()}>
        <label>
          "Paste documents, with a line of --- between them"
          <textarea
            placeholder="The first document\n---\nThe second document"
            spellcheck="false"
            value={edit @pasted}
            on.input={@problem = none}
          ></textarea>
        </label>
        if @problem is some(message) { <p class="alert danger" role="alert">{message}</p> }
        <div class="row">
          <button class="primary" disabled={@waiting.is_empty()}>
            if @waiting.is_empty() { "Add documents" } else { "Add {count_of(@waiting)}" }
          </button>
          <uploads.FileButton accept="text/*,.txt,.md,.eml" on.files={add_files(value)}>
            <Icon name={icons.file_up}/>"Add text files or emails"
          </uploads.FileButton>
          if not desk.memos_left.is_empty() {
            <label>
              <input type="checkbox" checked={edit @replaces_memos}/>"Replace the made-up memos"
            </label>
          }
        </div>
      </form>
    </uploads.DropZone>
  </section>
}

fn count_of(added: [Sample]) -> Text { added.size.with_noun("document", "documents") }

// Returns false, and says why, if the samples were refused.
fn add(added: [Sample]) -> Bool {
  if added.is_empty() { return false }
  desk.add(added, in_place_of: if @replaces_memos { desk.memos_left } else { [] }) catch refusal {
    @problem = "Nothing was added. {refusal.explain()}"
    return false
  }

  @problem = none
  toasts.show("Added {count_of(added)}.", kind: :success)
  true
}

action add_files(given: List<File>) {
  queue if running

  var added = List<Sample>()
  for file in given {
    sample = await files.sample_of(file) catch unfit {
      @problem = "Nothing was added. {unfit.explain(Files.name(file))}"
      return
    }

    added.push(sample)
  }

  _ = add(added)
}
