// A dialog for changing a document, to see what an edit does to its pairs.
import router
import widgets/dialog
import ./blanks { looks_blank }
import ./desk
import ./documents { Document, Sample }
import ./samples

pub view Editor(document: Document, on.close) {
  var title = document.title
  var text = document.text
  var problem: Text? = none

  live is_changed = @title != document.title or @text != document.text

  task guard_changes {
    run while @is_changed

    await router.ask_before_leaving("Leave without saving your changes?")
  }

  action escape() {
    skip if running

    if not @is_changed or await agrees_to_discard() { await on.close() }
  }

  fn save() {
    new_title = if looks_blank(@title) { samples.title_for(@text) } else { @title.trim() }
    desk.revise(document.id, Sample { title: new_title, text: @text }) catch refusal {
      @problem = refusal.explain()
      return
    }

    on.close()
  }

  // A stray click outside this kind of dialog doesn't throw the edit away.
  <dialog.AlertDialog class="editor" aria-label="Edit document {document.id}" on.close={escape()}>
    <form on.submit={save()}>
      <h2>"Edit document {document.id}"</h2>
      <label>"Title" <input maxlength="80" spellcheck="false" value={edit @title}/></label>
      <label>"Text" <textarea autofocus spellcheck="false" value={edit @text}></textarea></label>
      if @problem is some(message) { <p class="alert danger" role="alert">{message}</p> }
      <footer>
        <button type="button" on.click={on.close()}>"Cancel"</button>
        <button class="primary">"Save"</button>
      </footer>
    </form>
  </dialog.AlertDialog>
}

fn agrees_to_discard() -> Bool {
  await dialog.confirm(
    "Discard your changes?",
    accept: "Discard",
    decline: "Keep editing",
    is_destructive: true,
  )
}
