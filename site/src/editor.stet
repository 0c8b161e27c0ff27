// A dialog for changing a document, to see what an edit does to its pairs.
import widgets/dialog
import ./desk
import ./documents { Document, Sample }
import ./samples

pub view Editor(document: Document, on.close) {
  var title = document.title
  var text = document.text
  var problem: Text? = none

  fn save() {
    new_title = if @title.is_blank() { samples.title_for(@text) } else { @title.trim() }
    desk.revise(document.id, Sample { title: new_title, text: @text }) catch refusal {
      @problem = refusal.explain()
      return
    }

    on.close()
  }

  // A stray click outside this kind of dialog doesn't throw the edit away.
  <dialog.AlertDialog class="editor" aria-label="Edit document {document.id}" on.close={on.close()}>
    <form on.submit={save()}>
      <h2>"Edit document {document.id}"</h2>
      <label>"Title" <input maxlength="80" value={edit @title}/></label>
      <label>"Text" <textarea autofocus value={edit @text}></textarea></label>
      if @problem is some(message) { <p class="alert danger" role="alert">{message}</p> }
      <footer>
        <button type="button" on.click={on.close()}>"Cancel"</button>
        <button class="primary">"Save"</button>
      </footer>
    </form>
  </dialog.AlertDialog>
}
