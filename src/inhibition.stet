// Works out which alerts are inhibited. Alerts that inhibit each other in a circle would all be
// hidden, so an inhibition between two alerts of one circle is ignored.

import ./circles { find_circles }
import ./labels { Labels, Matcher }

// While an alert that `source` accepts is firing, it mutes those that `target` accepts and that
// agree with it on the labels in `equal`. Both have to have all of those labels, or an alert that
// lacked one would mute every other that did.
pub data Inhibition { source: List<Matcher>, target: List<Matcher>, equal: List<Text> = [] }

// One inhibition, by its position, with one set of values for its `equal` labels. Every source of a
// link inhibits every target of it, so going through links saves an edge for each such pair.
data Link { inhibition: Size, values: Labels }

// The part that an alert plays in the inhibitions. It depends only on its labels.
pub type Role { source_of: List<Link>, target_of: List<Link> }

pub fn Role.new(labels: Labels, inhibitions: [Inhibition]) -> Role {
  var role = Role { source_of: [], target_of: [] }
  for position, inhibition in inhibitions {
    if inhibition.equal.any(name => labels.get(name) is none) { continue }
    link = Link { inhibition: position, values: labels.only(inhibition.equal) }
    if labels.matches(inhibition.source) { role.source_of.push(link) }
    if labels.matches(inhibition.target) { role.target_of.push(link) }
  }

  role
}

// An alert that has cleared inhibits nothing, but stays in its circle until it has been resolved.
// Otherwise the rest of the circle, which never muted it, would hold its resolution back.
pub data Member { role: read Role, is_firing: Bool, is_announced: Bool }

// Returns whether each member is inhibited, in time that's linear in their number.
pub fn find_inhibited(members: [Member]) -> List<Bool> {
  claim result.size == members.size

  // The graph's nodes are the members, and then the links that have a source.
  var firing_sources = Map<Link, List<Int>>(), edges = List<(Int, Int)>()
  for node, member in members {
    if not (member.is_firing or member.is_announced) { continue }
    for link in member.role.source_of {
      position = firing_sources.position_or_insert(link, [])
      edges.push((node, members.size + position))
      if member.is_firing { firing_sources.value_at(position).push(node) }
    }
  }

  links_into =
    members.map(member => member.role.target_of.filter_map(link => firing_sources.position(link)))
  for node, positions in links_into {
    for position in positions { edges.push((members.size + position, node)) }
  }

  circle_of = find_circles(members.size + firing_sources.size, edges)

  // Neighbors in these lists differ, so the search below ends by the second item.
  source_circles = firing_sources.map((_, nodes) => {
    var circles = nodes.map(node => circle_of[node])
    circles.dedup()
    circles
  })

  List.filled_by(members.size, node => {
    links_into[node].any(
      position => source_circles[position].any(circle => circle != circle_of[node])
    )
  })
}
