import ./helpers { report_of }
import ./model { drawn_case }
import ./phrases { Overlap }
import ./report { Outcome }

fn link(first: Size, second: Size, outcome: Outcome) -> Pair {
  overlap = Overlap { shared: 1, only_first: 1, only_second: 1 }
  Pair { first, second, overlap, shared_bands: [], outcome }
}

test "a chain of links is one cluster, even if its two halves are joined last" {
  pairs = [
    link(0, 4, :found),
    link(0, 1, :passed_over),
    link(2, 5, :missed),
    link(3, 6, :found),
    link(4, 5, :false_lead),
  ]
  expect clusters_of(7, pairs) == [
    Cluster { members: [0, 2, 4, 5], links: [pairs[0], pairs[2], pairs[4]] },
    Cluster { members: [3, 6], links: [pairs[3]] },
  ]
}

test "the clusters match the plain model, and have each link once" (seed: u32) {
  drawn = drawn_case(seed)
  compared = drawn.compared()
  pairs = report_of(drawn.memos.map(memo => copy memo.text), drawn.settings).pairs()
  clusters = clusters_of(compared.size, pairs)
  groups = compared.map(memo => drawn.reachable(memo)).filter(group => group.size > 1)
  expect clusters.map(it => it.members.map(at => copy compared[at])) == Set.of(groups).keys()
  for cluster in clusters {
    expect cluster.links
      == pairs.filter(it => it.outcome != :passed_over and cluster.members.has(it.second))
  }
}
