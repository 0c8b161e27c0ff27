// The screen that lists the documents.
import ./desk
import ./documents { Document }
import ./intake { Intake }

pub view Shelf() {
  <Intake/>
  <section>
    <h2>"{desk.pile.documents.size.with_noun("document", "documents")} in the pile"</h2>
    <ul class="cards">
      for document in desk.pile.documents { <Card document={document}/> }
    </ul>
  </section>
}

view Card(document: Document) {
  live corpus = desk.findings.corpus

  <li>
    <h3>{document.name()}</h3>
    <p>{document.text.first_chars(300)}</p>
    <footer>
      if @corpus.position(document.id) is some(at) {
        <small>{@corpus.entries[at].phrases.size.with_noun("phrase", "phrases")}</small>
      } else {
        <small class="badge warning">"Too short to compare"</small>
      }
    </footer>
  </li>
}
