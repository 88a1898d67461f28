// What roles and the graph hold, and why its paths, which go through links, are chains of members.

part of inhibition

spec type Side = source | target

spec fn Inhibition.takes(self, labels: Labels, side: Side) -> Bool {
  (if side is :source { labels.matches(@source) } else { labels.matches(@target) })
    and every name in @equal { labels.get(name) is not none }
}

// Whether these are the links of just the inhibitions that take the alert on that side.
spec fn are_links_of(links: [Link], labels: Labels, inhibitions: [Inhibition], side: Side) -> Bool {
  (every link in links {
    link.inhibition < inhibitions.size
      and inhibitions[link.inhibition].takes(labels, side)
      and link.values.is_part_of(labels, inhibitions[link.inhibition].equal)
  })
    and every position, each in inhibitions {
      not each.takes(labels, side) or any link in links { link.inhibition == position }
    }
}

spec fn has_only_sources(
  members: [Member],
  firing_sources: Map<Link, List<Int>>,
  edges: [(Int, Int)],
) -> Bool {
  (every edge in edges { is_outward(edge, members, firing_sources.keys()) })
    and every link, nodes in firing_sources {
      every node in nodes {
        0 <= node < members.size
          and members[node].is_firing
          and members[node].role.source_of.has(link)
      }
    }
}

spec fn has_sources_before(
  end: Int,
  members: [Member],
  firing_sources: Map<Link, List<Int>>,
  edges: [(Int, Int)],
) -> Bool {
  every node, member in members {
    node >= end or not member.is_in_play() or every link in member.role.source_of {
      has_source(node, link, members, firing_sources, edges)
    }
  }
}

spec fn has_source(
  node: Int,
  link: Link,
  members: [Member],
  firing_sources: Map<Link, List<Int>>,
  edges: [(Int, Int)],
) -> Bool {
  0 <= node < members.size
    and firing_sources.position(link) is some(position)
    and edges.has((node, members.size + position))
    and (not members[node].is_firing or firing_sources.value_at(position).has(node))
}

spec fn are_links_into(links_into: [List<Int>], members: [Member], links: [Link]) -> Bool {
  links_into.size == members.size and every node, member in members {
    every position: Int {
      links_into[node].has(position)
        == (0 <= position < links.size and member.role.target_of.has(links[position]))
    }
  }
}

// The firing sources of a member's links are just the firing members that aim at it.
proof fn lists_firing_sources(
  members: [Member],
  firing_sources: Map<Link, List<Int>>,
  edges: [(Int, Int)],
  links_into: [List<Int>],
) {
  require has_only_sources(members, firing_sources, edges)
  require has_sources_before(members.size, members, firing_sources, edges)
  require are_links_into(links_into, members, firing_sources.keys())

  claim every target, positions in links_into {
    every position in positions {
      every source in firing_sources.value_at(position) {
        0 <= source < members.size
          and members[source].is_firing
          and members[source].role.aims_at(members[target].role)
      }
    }
  }

  claim every target, positions in links_into {
    every source, member in members {
      if member.is_firing and member.role.aims_at(members[target].role) {
        any position in positions { firing_sources.value_at(position).has(source) }
      }
    }
  }
}

// An edge from a member in play to one of its links.
spec fn is_outward(edge: (Int, Int), members: [Member], links: [Link]) -> Bool {
  0 <= edge.0 < members.size <= edge.1 < members.size + links.size
    and members[edge.0].is_in_play()
    and members[edge.0].role.source_of.has(links[edge.1 - members.size])
}

// An edge from a link to one of its targets.
spec fn is_inward(edge: (Int, Int), members: [Member], links: [Link]) -> Bool {
  0 <= edge.1 < members.size <= edge.0 < members.size + links.size
    and members[edge.1].role.target_of.has(links[edge.0 - members.size])
}

// Whether the edges are all of those two kinds, and none is missing.
spec fn is_graph_of(edges: [(Int, Int)], members: [Member], links: [Link]) -> Bool {
  (every edge in edges {
    is_outward(edge, members, links) or is_inward(edge, members, links)
  })
    and (every node, member in members {
      every link in member.role.source_of {
        not member.is_in_play() or any position, each in links {
          each == link and edges.has((node, members.size + position))
        }
      }
    })
    and (every node, member in members {
      every position, link in links {
        not member.role.target_of.has(link) or edges.has((members.size + position, node))
      }
    })
}

proof fn circles_are_chains(
  edges: [(Int, Int)],
  members: [Member],
  links: [Link],
  circle_of: [u32],
) {
  require is_graph_of(edges, members, links)
  require circle_of.size >= members.size, are_circles(edges, circle_of)

  claim every target in 0..members.size {
    every source, member in members {
      if member.is_firing and member.role.aims_at(members[target].role) {
        (circle_of[source] == circle_of[target]) == has_chain(members, target, source)
      }
    }
  } by {
    crosses_link(edges, members, links, source, target)
    chain_is_path(edges, members, links, target, source)
    path_is_chain(edges, members, links, target, source)
  }
}

// Returns the firing member before `end` that has the highest number.
spec fn top_firing(members: [Member], circle_of: [u32], end: Int) -> Int? {
  require 0 <= end <= members.size <= circle_of.size

  claim if result is some(top) { 0 <= top < end and members[top].is_firing }
  claim every node in 0..end {
    if members[node].is_firing { result is some(top) and circle_of[node] <= circle_of[top] }
  }

  if end == 0 { return none }
  last = end - 1
  best = top_firing(members, circle_of, last)
  if members[last].is_firing and (best is not some(top) or circle_of[last] > circle_of[top]) {
    last
  } else {
    best
  }
}

// The firing member with the highest number has no source outside its circle.
proof fn has_top_source(edges: [(Int, Int)], members: [Member], links: [Link], circle_of: [u32]) {
  require is_graph_of(edges, members, links), circle_of.size == members.size + links.size
  require every edge in edges { circle_of[edge.0] >= circle_of[edge.1] }

  claim if members.any(member => member.is_firing) {
    any top, member in members {
      member.is_firing and every node, source in members {
        not (source.is_firing and source.role.aims_at(member.role))
          or circle_of[node] == circle_of[top]
      }
    }
  }

  if top_firing(members, circle_of, members.size) is some(top) {
    prove every node, source in members {
      if source.is_firing and source.role.aims_at(members[top].role) {
        circle_of[node] == circle_of[top]
      }
    } by {
      // A source leads to it.
      crosses_link(edges, members, links, node, top)

      // So the source's number is no lower.
      never_climbs(edges, circle_of, node, top)
    }
  }
}

proof fn crosses_link(edges: [(Int, Int)], members: [Member], links: [Link], from: Int, to: Int) {
  require is_graph_of(edges, members, links), 0 <= from < members.size, 0 <= to < members.size
  require members[from].is_in_play(), members[from].role.aims_at(members[to].role)

  claim leads_to(edges, from, to)

  prove every position in 0..links.size {
    if edges.has((from, members.size + position)) and edges.has((members.size + position, to)) {
      leads_to(edges, from, to)
    }
  } by {
    prove Path { nodes: [from, members.size + position, to] }.joins(edges, from, to)
  }
}

proof fn chain_is_path(edges: [(Int, Int)], members: [Member], links: [Link], from: Int, to: Int) {
  require is_graph_of(edges, members, links)

  claim if has_chain(members, from, to) { leads_to(edges, from, to) }

  prove every path: Path {
    if is_chain(path, members, from, to) { leads_to(edges, from, to) }
  } by {
    follow_chain(edges, members, links, path, from, to)
  }
}

proof fn follow_chain(
  edges: [(Int, Int)],
  members: [Member],
  links: [Link],
  path: Path,
  from: Int,
  to: Int,
) {
  require is_graph_of(edges, members, links), is_chain(path, members, from, to)

  claim leads_to(edges, from, to)
  decreases path.nodes.size

  if path.nodes.size == 1 {} else {
    crosses_link(edges, members, links, from, path.nodes[1])
    follow_chain(edges, members, links, Path { nodes: path.nodes[1..] }, path.nodes[1], to)
    goes_on(edges, from, path.nodes[1], to)
  }
}

proof fn path_is_chain(edges: [(Int, Int)], members: [Member], links: [Link], from: Int, to: Int) {
  require is_graph_of(edges, members, links), 0 <= from < members.size, 0 <= to < members.size

  claim if leads_to(edges, from, to) { has_chain(members, from, to) }

  prove every path: Path {
    if path.joins(edges, from, to) { has_chain(members, from, to) }
  } by {
    follow_path(edges, members, links, path, from, to)
  }
}

proof fn follow_path(
  edges: [(Int, Int)],
  members: [Member],
  links: [Link],
  path: Path,
  from: Int,
  to: Int,
) {
  require is_graph_of(edges, members, links), 0 <= from < members.size, 0 <= to < members.size
  require path.joins(edges, from, to)

  claim has_chain(members, from, to)
  decreases path.nodes.size

  if path.nodes.size == 1 {} else {
    prove is_outward((from, path.nodes[1]), members, links)
    next = path.nodes[2]
    follow_path(edges, members, links, Path { nodes: path.nodes[2..] }, next, to)
    prove every rest: Path {
      if is_chain(rest, members, next, to) { has_chain(members, from, to) }
    } by {
      prove is_chain(Path { nodes: [from] + rest.nodes }, members, from, to)
    }
  }
}
