// The linked documents, with a thread between the two of each pair.
import icons { Icon }
import extra/data_table { Query }
import ./clusters { Cluster, clusters_of }
import ./desk
import ./pair_table { PairTable, first_query }
import ./parts { pair_link }
import ./report { Outcome, Pair }

// These are in pixels.
const row_height = 50
const reach_per_row = 42
const margin = 8

// A larger cluster's threads have no labels, and are stretched to whatever room there is.
const most_rows_spanned = 3

// Past this, the threads would merge, so a cluster is summed up instead.
const most_members_drawn = 8
const members_named = 3

// The search in each large cluster that's open, by its first document's number. This is outside the
// view, so that the cluster is still open after she has followed one of its pairs.
var opened = Map<Int, Query>()

pub view Board() {
  // The crowded clusters take a whole row each, so they go first.
  live clusters = clusters_of(desk.findings.size(), desk.pairs).sorted_by(it => not is_crowded(it))
  live unlinked = desk.findings.size() - @clusters.sum(cluster => cluster.members.size)

  <section class="board">
    <h2>"What was paired with what"</h2>
    <p class="lede">
      "Each thread is a pair, so click one to follow it. A label gives the share of phrases that "
      "the two have in common."
    </p>
    <Key/>
    <div class="clusters">
      for cluster in @clusters key cluster.members[0] {
        if cluster.members.size > most_members_drawn {
          <LargeCluster cluster={cluster}/>
        } else {
          <ClusterCard cluster={cluster}/>
        }
      }
    </div>
    if @unlinked > 0 {
      <p class="muted unlinked">
        "{@unlinked.with_noun("document was", "documents were")} paired with nothing."
      </p>
    }
  </section>
}

fn is_crowded(cluster: Cluster) -> Bool { cluster.members.size - 1 > most_rows_spanned }

view Key() {
  <ul class="legend">
    for outcome in Outcome.all if outcome != :passed_over {
      <li data-outcome={outcome}>
        <svg width="34" height="8" aria-hidden="true"><path class="thread" d="M2 4H32"/></svg>
        {outcome.label}
      </li>
    }
  </ul>
}

view LargeCluster(cluster: Cluster) {
  live first = desk.findings.document(cluster.members[0])
  live named = cluster.members[..members_named].map(member => desk.findings.document(member).name())

  fn toggle() {
    if @opened.swap_remove(@first.id) is none { @opened[@first.id] = first_query }
  }

  <div class="large-cluster">
    <header class="row">
      <h3>"A cluster of {cluster.members.size} documents"</h3>
      <button class="small end" aria-expanded={@opened.has(@first.id)} on.click={toggle()}>
        <Icon name={if @opened.has(@first.id) { icons.chevron_up } else { icons.chevron_down }}/>
        "{if @opened.has(@first.id) { "Hide" } else { "Show" }} its {cluster.links.size.with_commas()} pairs"
      </button>
    </header>
    <p class="muted">"{@named.join("; ")}; and {cluster.members.size - members_named} more"</p>
    <ul class="legend">
      for outcome in Outcome.all if outcome != :passed_over {
        <li data-outcome={outcome}>
          {outcome.plural} " "
          <b>{cluster.links.count(link => link.outcome == outcome).with_commas()}</b>
        </li>
      }
    </ul>
    if @opened.get(@first.id) is some(query) {
      <PairTable
        pairs={cluster.links}
        label="Pairs in the cluster of {@first.name()}"
        query={query}
        on.query={@opened[@first.id] = value}
      />
    }
  </div>
}

view ClusterCard(cluster: Cluster) {
  live widest = cluster.members.size - 1
  live width = min(@widest, most_rows_spanned) * reach_per_row + margin

  <div class="cluster" class.crowded={is_crowded(cluster)}>
    // The origin is at the top of the right edge, where the threads meet the documents.
    <svg
      preserveAspectRatio="none"
      width={@width}
      height={cluster.members.size * row_height}
      viewBox="{-@width} 0 {@width} {cluster.members.size * row_height}"
    >
      for link in cluster.links key (link.first, link.second) {
        <Thread
          pair={link}
          from={cluster.row_of(link.first)}
          to={cluster.row_of(link.second)}
          widest={@widest}
        />
      }
    </svg>
    <ul>
      for member in cluster.members {
        name = desk.findings.document(member).name()
        <li style.height="{row_height}px"><div title={name}><span>{name}</span></div></li>
      }
    </ul>
  </div>
}

// Half an ellipse, which reaches further out the more rows it spans.
view Thread(pair: Pair, from: Size, to: Size, widest: Int) {
  live reach = 28
    + (to - from - 1) * reach_per_row * (most_rows_spanned - 1)
      / (max(widest, most_rows_spanned) - 1)
  live top = from * row_height + row_height / 2
  live radius = (to - from) * row_height / 2

  // Without the group around it, the link would be an HTML one, which an SVG doesn't draw.
  <g>
    <a
      href={pair_link(desk.findings, pair)}
      data-outcome={pair.outcome}
      aria-label={parts.pair_label(desk.findings, pair)}
    >
      <path class="thread" d="M0 {@top}a{@reach} {@radius} 0 0 0 0 {2 * @radius}"/>
      if widest <= most_rows_spanned {
        <rect x={-@reach - 20} y={@top + @radius - 11} width="40" height="22" rx="11"/>
        <text x={-@reach} y={@top + @radius}>"{pair.overlap.percent()}%"</text>
      }
    </a>
  </g>
}
