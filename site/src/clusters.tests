import ./phrases { Overlap }
import ./report { Outcome }

fn link(first: Size, second: Size, outcome: Outcome) -> Pair {
  overlap = Overlap { shared: 1, only_first: 1, only_second: 1 }
  Pair { first, second, overlap, shared_bands: [], outcome }
}

test "a chain of links is one cluster, even if its two halves are joined last" {
  pairs = [
    link(0, 4, :found),
    link(0, 1, :passed_over),
    link(2, 5, :missed),
    link(3, 6, :found),
    link(4, 5, :false_lead),
  ]
  expect clusters_of(7, pairs) == [
    Cluster { members: [0, 2, 4, 5], links: [pairs[0], pairs[2], pairs[4]] },
    Cluster { members: [3, 6], links: [pairs[3]] },
  ]
}
