// The passages to ignore, and the form that adds one.
import icons { Icon }
import unicode
import widgets/toasts
import ./blanks { looks_blank }
import ./boilerplate { max_passages }
import ./desk

// These outlast the form, so that a look at another screen doesn't lose what she typed.
var typed = ""
var problem: Text? = none

// Two clicks that are this close in time and place are one double click.
const double_click_ms = 500.0
const double_click_pixels = 8.0

data Click { ms: F64, x: F64, y: F64 }

fn Click.repeats(self, earlier: Click) -> Bool {
  @ms - earlier.ms < double_click_ms
    and max((@x - earlier.x).abs(), (@y - earlier.y).abs()) < double_click_pixels
}

pub live has_draft = not looks_blank(@typed)

pub view IgnoreList() {
  var last_removal: Click? = none

  fn submit() {
    desk.list_passage(unicode.trim(@typed)) catch refusal {
      @problem = refusal.explain()
      return
    }

    @typed = ""
    @problem = none
  }

  // A removal can't be undone, so this doesn't count on the browser to know a double click.
  fn remove(passage: Text, event: PointerEvent) {
    click = Click { ms: event.time_stamp, x: event.client_x, y: event.client_y }
    is_by_pointer = event.click_count > 0
    if is_by_pointer and @last_removal is some(earlier) and click.repeats(earlier) { return }

    @last_removal = click
    desk.unlist_passage(passage)
    @problem = none
  }

  <section class="ignore-list" id="passages" tabindex="-1">
    <h2>"Passages to ignore"</h2>
    <p class="lede">
      "A disclaimer or a footer can make different documents look alike. List up to "
      "{max_passages}, and their words are left out of the comparison wherever the whole passage "
      "appears. No document is changed."
    </p>
    <form on.submit={submit()}>
      <label>
        "Paste a passage"
        <textarea spellcheck="false" value={edit @typed} on.input={@problem = none}></textarea>
      </label>
      <button disabled={not @has_draft}>"Ignore this passage"</button>
      if @problem is some(message) { <p class="alert danger" role="alert">{message}</p> }
    </form>
    if not desk.passages.is_empty() {
      if not desk.is_ignoring {
        <p class="alert warning">
          "“Ignore passages” is off in the settings, so these still count."
        </p>
      }
      <ul class="panel listed" aria-label="Listed passages">
        // A row goes with its passage, so that a second press can't reach the next one's button.
        for at, passage in desk.passages key passage {
          <Row passage={passage} documents={desk.holder_counts[at]}>
            <button
              class="ghost icon small"
              aria-label="Remove passage {at + 1}"
              on.click={remove(passage, event)}
            >
              <Icon name={icons.trash}/>
            </button>
          </Row>
        }
      </ul>
    }
    if not desk.suggested.is_empty() { <Suggestions/> }
  </section>
}

view Suggestions() {
  fn accept(passage: Text) {
    desk.list_passage(passage) catch refusal { toasts.show(refusal.explain(), kind: :error) }
  }

  <h3>"Suggestions"</h3>
  <p class="lede">
    "Several documents have these paragraphs. Read each one first, since a form letter can be the story."
  </p>
  <ul class="panel suggested" aria-label="Suggestions">
    for at, suggestion in desk.suggested {
      <Row passage={suggestion.text} documents={suggestion.documents}>
        <button
          class="small"
          aria-label="Ignore suggestion {at + 1}"
          on.click={accept(suggestion.text)}
        >
          "Ignore"
        </button>
      </Row>
    }
  </ul>
}

view Row(passage: Str, documents: Int, children: view()) {
  <li>
    <p tabindex="0" dir="auto">{passage}</p>
    <small>"In {documents.with_noun("document", "documents")}"</small>
    children()
  </li>
}
