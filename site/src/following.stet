// The screen on which one pair is chosen, and followed through the stages.
import icons { Icon }
import ./desk
import ./editor { Editor }
import ./parts { Letter }
import ./trace { Side, Stage, Trace }
import ./trail { Trail }

// `a` and `b` are the numbers of two documents, which may not be in the pile any more.
pub view Following(edit a: Int, edit b: Int, edit stage: Stage) {
  live corpus = desk.findings.corpus

  <section class="following">
    <div class="pickers">
      <Picker side={:a} id={edit @a}/>
      <Picker side={:b} id={edit @b}/>
    </div>
    if desk.pile.find(@a) is none or desk.pile.find(@b) is none or @a == @b {
      <p class="empty">
        if desk.pile.documents.size < 2 {
          "It takes two documents to make a pair. " <a href="/?show=documents">"Add documents"</a>
        } else {
          "Choose two different documents to follow."
        }
      </p>
    } else if @corpus.position(@a) is some(first) and @corpus.position(@b) is some(second) {
      <Trail trace={Trace.of(desk.findings, first, second)} stage={edit @stage} key={(@a, @b)}/>
    } else {
      for short in @corpus.too_short
          if short.document.id == @a or short.document.id == @b
          key short.document.id {
        <p class="alert warning">
          "“{short.document.title}” is too short to compare, since a phrase takes "
          "{@corpus.length.with_noun("word", "words")}."
          if short.ignored > 0 {
            " It has {short.ignored.with_noun("word", "words")} ignored."
          }
        </p>
      }
    }
  </section>
}

view Picker(side: Side, edit id: Int) {
  var is_editing = false

  <div class="picker">
    <Letter side={side}/>
    <select aria-label="Document {side.letter}" value={edit @id}>
      if desk.pile.find(@id) is none { <option value={@id}>"Choose a document"</option> }
      for document in desk.pile.documents { <option value={document.id}>{document.name()}</option> }
    </select>
    if desk.pile.find(@id) is some(document) {
      <button
        class="ghost icon"
        aria-label="Edit {side.letter}"
        title="Edit this document"
        on.click={@is_editing = true}
      >
        <Icon name={icons.pencil}/>
      </button>
      if @is_editing {
        <Editor document={document} key={document.id} on.close={@is_editing = false}/>
      }
    }
  </div>
}
