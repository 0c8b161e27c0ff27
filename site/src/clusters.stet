// Groups the documents that are linked, directly or through others, so that they can be drawn
// together. Being in one cluster doesn't make two documents near duplicates.
import ./report { Pair }

// `members` are positions among the corpus's entries, in order.
pub data Cluster { members: List<Size>, links: List<Pair> }

// A document that has no link is in no cluster.
pub fn clusters_of(size: Size, pairs: [Pair]) -> List<Cluster> {
  links = pairs.filter(pair => pair.outcome != :passed_over)
  leaders = leaders_of(size, links)
  var clusters = List<Cluster>()
  for leader in 0..size {
    var members = List<Size>()
    for at in leader..size {
      if leaders[at] == leader { members.push(at) }
    }

    if members.size > 1 {
      clusters.push(Cluster { members, links: links.filter(link => leaders[link.first] == leader) })
    }
  }

  clusters
}

// For each document, the earliest one in its cluster.
fn leaders_of(size: Size, links: [Pair]) -> List<Size> {
  var leaders = List<Size>.filled_by(size, at => at)
  for link in links {
    earlier = min(leaders[link.first], leaders[link.second])
    later = max(leaders[link.first], leaders[link.second])
    for edit leader in leaders {
      if leader == later { leader = earlier }
    }
  }

  leaders
}

pub fn Cluster.row_of(self, member: Size) -> Size {
  @members.find(member) else panic("a link joins two members")
}
