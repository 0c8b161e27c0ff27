// Every pair, to search, sort or download.
import browser
import csv
import fields
import icons { Icon }
import extra/data_table { DataTable, FilterOption, Query, column }
import ./desk
import ./parts { Verdict, pair_link }
import ./report { Outcome, Pair }

data Row {
  // The pair's place among those that the table was given.
  place: Size,
  first: Text,
  second: Text,
  shared: Int,
  total: Int,
  percent: Int,
  buckets: Int,
  outcome: Outcome,
}

Row is fields.Fields

fn Row.of(place: Size, pair: Pair) -> Row {
  Row {
    place,
    first: desk.findings.document(pair.first).name(),
    second: desk.findings.document(pair.second).name(),
    shared: pair.overlap.shared,
    total: pair.overlap.total(),
    percent: pair.overlap.percent(),
    buckets: pair.shared_bands.size,
    outcome: pair.outcome,
  }
}

// This is outside the view, so that a search is still there after she has followed one of its
// pairs.
var whole_query = first_query

pub const first_query = Query { page_size: 10 }

pub view EveryPair() {
  <section class="pair-table">
    <h2>"Every pair"</h2>
    <PairTable
      pairs={desk.pairs}
      label="Pairs"
      query={@whole_query}
      on.query={@whole_query = value}
    />
  </section>
}

pub view PairTable(pairs: [Pair], label: Str, query: Query, on.query: Query) {
  live rows = List.filled_by(pairs.size, place => Row.of(place, pairs[place]))
  live outcomes =
    Outcome.all.map(outcome => FilterOption { value: outcome.name, label: outcome.label })
  live columns = [
    column("first", "Document A", cell_class: "wrap"),
    column("second", "Document B", cell_class: "wrap"),
    column("shared", "Shared phrases", searchable: false),
    column("percent", "Share", searchable: false),
    column("buckets", "Buckets", searchable: false),
    column("outcome", "Outcome", options: @outcomes),
  ]
  live table = data_table.table(
    @rows,
    row => "{row.place}",
    @columns,
    query,
    default_sort: "-percent",
    on.query: on.query(value),
  )

  // She types titles in the search box, and some browsers check spelling on a server.
  <div class="panel" spellcheck="false">
    <DataTable table={@table} label={label}>
      view cell(row, field) {
        match field {
          "first" => if pairs.get(row.place) is some(pair) {
            <a class="row-link" href={pair_link(desk.findings, pair)}>{row.first}</a>
          }
          "shared" => "{row.shared.with_commas()} of {row.total.with_commas()}"
          "percent" => "{row.percent}%"
          "outcome" => <Verdict outcome={row.outcome}/>
          else => "{@table.cell_text(row, field)}"
        }
      }
      view buttons() {
        <button on.click={download(@table.matching_rows())}>
          <Icon name={icons.download}/>"Download as CSV"
        </button>
      }
    </DataTable>
  </div>
}

fn download(rows: [Row]) {
  var writer = csv.Writer.for_people(',')
  writer.write_row([
    "Document A", "Document B", "Shared phrases", "All phrases", "Percent shared", "Buckets",
    "Outcome",
  ])
  for row in rows {
    for name in [row.first, row.second] { writer.write_cell(name) }
    for figure in [row.shared, row.total, row.percent, row.buckets] {
      writer.write_cell("{figure}")
    }

    writer.write_cell(row.outcome.label)
    writer.end_row()
  }

  // Without the mark at the start, Excel misreads accented letters.
  Files.download(File(["\u{feff}{writer.take_text()}"], "pairs.csv"))
}
