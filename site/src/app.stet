// Shows a reporter how MinHash pairs up nearly identical documents, and where it goes wrong.
import widgets/toasts
import ./dials { Dials }
import ./results { Results }
import ./shelf { Shelf }

table Screen | label: Str {
  results    | "Results"
  documents  | "Documents"
}

// The screen is in the query and not the path, so that any host of static files can serve the page.
view Page(show: Screen = :results) at "/" {
  <div class="desk">
    <Masthead current={show}/>
    <Dials/>
    <main>
      match show {
        :results => <Results/>
        :documents => <Shelf/>
      }
    </main>
    <toasts.ToastList/>
  </div>
}

view Masthead(current: Screen) {
  <header class="masthead">
    <hgroup>
      <h1>"Spotting Nearly Identical Documents"</h1>
      <p>
        "Before software thins out your document dump, see why it pairs two versions, or misses them."
      </p>
    </hgroup>
    <nav>
      for screen in Screen.all {
        <a href="/?show={screen.name}" aria-current={if screen == current { "page" }}>
          {screen.label}
        </a>
      }
    </nav>
  </header>
}
