// Works out which alerts are inhibited. Alerts that inhibit each other in a circle would all be
// hidden, so an inhibition between two alerts of one circle is ignored.

part proofs/inhibition

import ./circles { Path, are_circles, find_circles, goes_on, leads_to, never_climbs }
import ./labels { Labels, Matcher, parts_tell_agreement }

// While an alert that `source` accepts is firing, it mutes those that `target` accepts and that
// agree with it on the labels in `equal`. Both have to have all of those labels, or an alert that
// lacked one would mute every other that did.
pub data Inhibition { source: List<Matcher>, target: List<Matcher>, equal: List<Text> = [] }

pub spec fn Inhibition.applies(self, source: Labels, target: Labels) -> Bool {
  source.matches(@source) and target.matches(@target) and every name in @equal {
    source.get(name) is not none and source.get(name) == target.get(name)
  }
}

// One inhibition, by its position, with one set of values for its `equal` labels. Every source of a
// link inhibits every target of it, so going through links saves an edge for each such pair.
data Link { inhibition: Size, values: Labels }

// The part that an alert plays in the inhibitions. It depends only on its labels.
pub type Role { source_of: List<Link>, target_of: List<Link> }

pub fn Role.new(labels: Labels, inhibitions: [Inhibition]) -> Role {
  claim result.is_of(labels, inhibitions)

  var role = Role { source_of: [], target_of: [] }
  for position, inhibition in inhibitions {
    if inhibition.equal.any(name => labels.get(name) is none) { continue }
    link = Link { inhibition: position, values: labels.only(inhibition.equal) }
    if labels.matches(inhibition.source) { role.source_of.push(link) }
    if labels.matches(inhibition.target) { role.target_of.push(link) }
  }

  role
}

// Whether this is the role of an alert with these labels.
pub spec fn Role.is_of(self, labels: Labels, inhibitions: [Inhibition]) -> Bool {
  opaque

  are_links_of(@source_of, labels, inhibitions, :source)
    and are_links_of(@target_of, labels, inhibitions, :target)
}

// Two roles share a link exactly when an inhibition applies to their alerts.
pub proof fn roles_tell_inhibition(
  source: Labels,
  source_role: Role,
  target: Labels,
  target_role: Role,
  inhibitions: [Inhibition],
) {
  require source_role.is_of(source, inhibitions), target_role.is_of(target, inhibitions)

  claim source_role.aims_at(target_role) == any each in inhibitions { each.applies(source, target) }

  prove every a in source_role.source_of {
    every b in target_role.target_of {
      if a.inhibition == b.inhibition {
        (a == b) == inhibitions[a.inhibition].applies(source, target)
      }
    }
  } by {
    parts_tell_agreement(source, a.values, target, b.values, inhibitions[a.inhibition].equal)
  }
}

// An alert that has cleared inhibits nothing, but stays in its circle until it has been resolved.
// Otherwise the rest of the circle, which never muted it, would hold its resolution back.
pub data Member { role: read Role, is_firing: Bool, is_announced: Bool }

spec fn Member.is_in_play(self) -> Bool { @is_firing or @is_announced }

pub spec fn Role.aims_at(self, target: Role) -> Bool {
  any link in @source_of { target.target_of.has(link) }
}

// Whether the path goes from member to member, with each in play and aiming at the next.
pub spec fn is_chain(path: Path, members: [Member], from: Int, to: Int) -> Bool {
  nodes = path.nodes
  nodes.first() == from
    and nodes.last() == to
    and nodes.all(node => 0 <= node < members.size)
    and every i in 1..nodes.size {
      members[nodes[i - 1]].is_in_play()
        and members[nodes[i - 1]].role.aims_at(members[nodes[i]].role)
    }
}

pub spec fn has_chain(members: [Member], from: Int, to: Int) -> Bool {
  any path: Path { is_chain(path, members, from, to) }
}

// Returns whether each member is inhibited, in time that's linear in their number.
pub fn find_inhibited(members: [Member]) -> List<Bool> {
  claim result.size == members.size
  claim every target in 0..members.size {
    result[target] == any source, member in members {
      member.is_firing
        and member.role.aims_at(members[target].role)
        and not has_chain(members, target, source)
    }
  }

  // However the inhibitions are tangled, they never hide all that's firing.
  claim if members.any(member => member.is_firing) {
    any node, member in members { member.is_firing and not result[node] }
  }

  // The graph's nodes are the members, and then the links that have a source.
  var edges = List<(Int, Int)>()
  firing_sources = add_sources(members, edit edges)
  links_into =
    members.map(member => member.role.target_of.filter_map(link => firing_sources.position(link)))
  spec outward = edges
  add_targets(links_into, edit edges)
  prove is_graph_of(edges, members, firing_sources.keys())
  circle_of = find_circles(members.size + firing_sources.size, edges)

  proof lists_firing_sources(members, firing_sources, outward, links_into)
  proof circles_are_chains(edges, members, firing_sources.keys(), circle_of)
  proof has_top_source(edges, members, firing_sources.keys(), circle_of)
  find_outside_sources(links_into, firing_sources, circle_of)
}

// Returns whether each member has a firing source in another circle.
fn find_outside_sources(
  links_into: [List<Int>],
  firing_sources: Map<Link, List<Int>>,
  circle_of: [u32],
) -> List<Bool> {
  proved require every positions in links_into {
    positions.all(at => 0 <= at < firing_sources.size)
  }

  claim result.size == links_into.size
  claim every node, positions in links_into {
    result[node] == any position in positions {
      any source in firing_sources.value_at(position) { circle_of[source] != circle_of[node] }
    }
  }

  // Neighbors in these lists differ, so the search below ends by the second item.
  source_circles = firing_sources.map((_, nodes) => circles_among(nodes, circle_of))
  List.filled_by(links_into.size, node => {
    links_into[node].any(
      position => source_circles[position].any(circle => circle != circle_of[node])
    )
  })
}

fn circles_among(nodes: [Int], circle_of: [u32]) -> List<u32> {
  claim every node in nodes { 0 <= node < circle_of.size and result.has(circle_of[node]) }
  claim every circle in result {
    any node in nodes { circle_of[node] == circle }
  }

  var circles = nodes.map(node => circle_of[node])
  circles.dedup()
  circles
}

// Adds an edge from each member in play to its links. Returns those links' firing sources.
fn add_sources(members: [Member], edit edges: List<(Int, Int)>) -> Map<Link, List<Int>> {
  proved require edges.is_empty()

  claim has_only_sources(members, result, edges)
  claim has_sources_before(members.size, members, result, edges)

  var firing_sources = Map<Link, List<Int>>()
  for node, member in members {
    invariant has_only_sources(members, firing_sources, edges)
    invariant has_sources_before(node, members, firing_sources, edges)

    if not (member.is_firing or member.is_announced) { continue }
    for at, link in member.role.source_of {
      invariant has_only_sources(members, firing_sources, edges)
      invariant has_sources_before(node, members, firing_sources, edges)
      invariant every done in member.role.source_of[..at] {
        has_source(node, done, members, firing_sources, edges)
      }

      position = firing_sources.position_or_insert(link, [])
      edges.push((node, members.size + position))
      if member.is_firing { firing_sources.value_at(position).push(node) }
    }
  }

  firing_sources
}

// Adds an edge to each member from the links at its positions.
fn add_targets(links_into: [List<Int>], edit edges: List<(Int, Int)>) {
  claim every edge in old edges { edges.has(edge) }
  claim every node, positions in links_into {
    every position in positions { edges.has((links_into.size + position, node)) }
  }

  claim every edge in edges {
    (old edges).has(edge)
      or (0 <= edge.1 < links_into.size and links_into[edge.1].has(edge.0 - links_into.size))
  }

  for node, positions in links_into {
    for position in positions { edges.push((links_into.size + position, node)) }
  }
}
