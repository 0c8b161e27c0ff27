// Shows a reporter how MinHash pairs up nearly identical documents, and where it goes wrong.
import browser
import widgets/dialog
import widgets/toasts
import ./desk
import ./dials { Dials }
import ./following { Following }
import ./ignore_list
import ./intake
import ./parts
import ./results { Results }
import ./shelf { Shelf }
import ./trace { Stage }

table Screen | label: Str {
  results    | "Results"
  pair       | "Follow a pair"
  documents  | "Documents"
}

// These are only in memory. They outlast a move to another screen, so only a reload or closing the
// tab asks, which `router.ask_before_leaving` can't be limited to.
task guard_unsaved_work {
  run while intake.has_paste
    or desk.is_pile_unsaved
    or shelf.is_undo_waiting
    or ignore_list.has_draft
    or desk.is_list_unsaved

  window.on_beforeunload(event => event.prevent_default())
}

// The screen is in the query and not the path, so that any host of static files can serve the page.
view Page(
  show: Screen = :results,
  edit a: Int = 0,
  edit b: Int = 0,
  edit stage: Stage = :phrases,
) at "/" {
  <div class="desk">
    <Masthead current={show} a={@a} b={@b}/>
    <Dials/>
    <main>
      match show {
        :results => <Results to_passages={link_to_passages(@a, @b)}/>
        :pair => <Following a={edit @a} b={edit @b} stage={edit @stage}/>
        :documents => <Shelf/>
      }
    </main>
    <toasts.ToastList/>
    <dialog.ConfirmDialog/>
  </div>
}

view Masthead(current: Screen, a: Int, b: Int) {
  <header class="masthead">
    <hgroup>
      <h1>"Spotting Nearly Identical Documents"</h1>
      <p>
        "Before software thins out your document dump, see why it pairs two versions, "
        "or misses them."
      </p>
    </hgroup>
    <nav>
      for screen in Screen.all {
        <a href={link_to(screen, a, b)} aria-current={if screen == current { "page" }}>
          {screen.label}
        </a>
      }
    </nav>
  </header>
}

// The pair that's being followed goes along to the other screens, so that it's there on her return.
fn link_to(screen: Screen, a: Int, b: Int) -> Href {
  if desk.pile.find(a) is not none and desk.pile.find(b) is not none {
    return "/?show={screen.name}&a={a}&b={b}"
  }

  if screen == :pair and desk.most_telling is some(pair) {
    return parts.pair_link(desk.findings, pair)
  }

  "/?show={screen.name}"
}

fn link_to_passages(a: Int, b: Int) -> Href { "{link_to(:documents, a, b)}#passages" }
