// Shows a reporter how MinHash pairs up nearly identical documents, and where it goes wrong.
import ./dials { Dials }
import ./results { Results }

view Page() {
  <div class="desk">
    <header class="masthead">
      <hgroup>
        <h1>"Spotting Nearly Identical Documents"</h1>
        <p>
          "Before software thins out your document dump, see why it pairs two versions, or misses them."
        </p>
      </hgroup>
    </header>
    <Dials/>
    <main><Results/></main>
  </div>
}
