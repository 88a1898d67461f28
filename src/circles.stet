// Finds the circles of a graph. The library's search isn't proved, and a mistake in it could mute
// a whole circle of alerts, so its answer is checked on every call, in linear time.

import graph { Graph }

pub spec data Path { nodes: List<Int> }

pub spec fn Path.joins(self, edges: [(Int, Int)], from: Int, to: Int) -> Bool {
  @nodes.first() == from
    and @nodes.last() == to
    and every i in 1..@nodes.size { edges.has((@nodes[i - 1], @nodes[i])) }
}

pub spec fn leads_to(edges: [(Int, Int)], from: Int, to: Int) -> Bool {
  any path: Path { path.joins(edges, from, to) }
}

// Whether two nodes have the same number exactly when each leads to the other.
pub spec fn are_circles(edges: [(Int, Int)], circle_of: [u32]) -> Bool {
  every a in 0..circle_of.size {
    every b in 0..circle_of.size {
      (circle_of[a] == circle_of[b]) == (leads_to(edges, a, b) and leads_to(edges, b, a))
    }
  }
}

// Returns the number of each node's circle. A node that's in none has a number to itself, and no
// edge leads to a higher number.
pub fn find_circles(node_count: Size, edges: [(Int, Int)]) -> List<u32> {
  claim result.size == node_count and are_circles(edges, result)
  claim every edge in edges { result[edge.0] >= result[edge.1] }

  circle_of = graph_of(node_count, edges).strongly_connected_components().labels
  if not check_circles(edges, circle_of) { panic("the graph library found the wrong circles") }
  circle_of
}

fn graph_of(node_count: Size, edges: [(Int, Int)]) -> Graph {
  Graph.from_edges(node_count, edges) else panic("there are fewer than 2^30 alerts and links")
}

// The library numbers the circles so that no edge leads to a higher number.
fn check_circles(edges: [(Int, Int)], circle_of: [u32]) -> Bool {
  claim if result { are_circles(edges, circle_of) }

  if not edges.all(edge => circle_of[edge.0] >= circle_of[edge.1]) { return false }

  // One node of each circle has to lead to all of the others, and they to it.
  var roots = List.filled(circle_of.size, 0)
  for node, circle in circle_of { roots[circle] = node }
  flipped = edges.map(edge => (edge.1, edge.0))
  if not spans(edges, circle_of, roots) or not spans(flipped, circle_of, roots) { return false }

  prove every a in 0..circle_of.size { leads_to(edges, a, roots[circle_of[a]]) } by {
    flips(edges, flipped, roots[circle_of[a]], a)
  }

  prove every a in 0..circle_of.size {
    every b in 0..circle_of.size {
      (circle_of[a] == circle_of[b]) == (leads_to(edges, a, b) and leads_to(edges, b, a))
    }
  } by {
    goes_on(edges, a, roots[circle_of[a]], b)
    never_climbs(edges, circle_of, a, b)
    never_climbs(edges, circle_of, b, a)
  }

  true
}

// Returns whether each circle's root leads to all of its nodes, without leaving it.
fn spans(edges: [(Int, Int)], circle_of: [u32], roots: [Int]) -> Bool {
  claim if result {
    every node in 0..circle_of.size {
      circle_of[node] < roots.size and leads_to(edges, roots[circle_of[node]], node)
    }
  }

  inner = edges.filter(edge => circle_of[edge.0] == circle_of[edge.1])
  starts = roots.filter(root => roots[circle_of[root]] == root)
  network = graph_of(circle_of.size, inner)
  order = network.reachable(starts)
  var is_reached = List.filled(circle_of.size, false)
  for at, node in order {
    invariant every each in order[..at] { is_reached[each] }
    invariant every each in 0..circle_of.size {
      if is_reached[each] {
        circle_of[each] < roots.size and leads_to(edges, roots[circle_of[each]], each)
      }
    }

    prove circle_of[node] < roots.size and leads_to(edges, roots[circle_of[node]], node) by {
      if order[..at].first_where(each => inner.has((Int(each), Int(node)))) is some(before) {
        takes_edge(edges, before, node)
        goes_on(edges, roots[circle_of[node]], before, node)
      } else {
        stays(edges, node)
      }
    }

    is_reached[node] = true
  }

  not is_reached.has(false)
}

pub proof fn stays(edges: [(Int, Int)], node: Int) {
  claim leads_to(edges, node, node)

  prove Path { nodes: [node] }.joins(edges, node, node)
}

pub proof fn takes_edge(edges: [(Int, Int)], from: Int, to: Int) {
  claim if edges.has((from, to)) { leads_to(edges, from, to) }

  prove if edges.has((from, to)) { Path { nodes: [from, to] }.joins(edges, from, to) }
}

pub proof fn goes_on(edges: [(Int, Int)], a: Int, b: Int, c: Int) {
  claim if leads_to(edges, a, b) and leads_to(edges, b, c) { leads_to(edges, a, c) }

  prove every first: Path {
    every second: Path {
      if first.joins(edges, a, b) and second.joins(edges, b, c) { leads_to(edges, a, c) }
    }
  } by {
    prove Path { nodes: first.nodes + second.nodes[1..] }.joins(edges, a, c)
  }
}

proof fn flips(edges: [(Int, Int)], flipped: [(Int, Int)], from: Int, to: Int) {
  require every edge in flipped { edges.has((edge.1, edge.0)) }

  claim if leads_to(flipped, from, to) { leads_to(edges, to, from) }

  prove every path: Path {
    if path.joins(flipped, from, to) { leads_to(edges, to, from) }
  } by {
    prove Path { nodes: path.nodes.reversed() }.joins(edges, to, from)
  }
}

pub proof fn never_climbs(edges: [(Int, Int)], circle_of: [u32], from: Int, to: Int) {
  require 0 <= from < circle_of.size, 0 <= to < circle_of.size
  require every edge in edges {
    0 <= edge.0 < circle_of.size
      and 0 <= edge.1 < circle_of.size
      and circle_of[edge.0] >= circle_of[edge.1]
  }

  claim if leads_to(edges, from, to) { circle_of[from] >= circle_of[to] }

  prove every path: Path {
    if path.joins(edges, from, to) { circle_of[from] >= circle_of[to] }
  } by {
    prove every i in 0..path.nodes.size {
      0 <= path.nodes[i] < circle_of.size and circle_of[from] >= circle_of[path.nodes[i]]
    }
  }
}
