// Finds the nodes of a graph that lead to each other.
part proofs/circles

import graph { Graph }
import ./walks { has_edge }

pub spec data Walk { nodes: List<Int> }

pub spec fn is_walk(edges: [List<Int>], walk: Walk, first: Int, last: Int) -> Bool {
  nodes = walk.nodes
  nodes.size > 0
    and nodes[0] == first
    and nodes[nodes.size - 1] == last
    and every i in 1..nodes.size { has_edge(edges, nodes[i - 1], nodes[i]) }
}

// Whether some walk along the edges goes from one node to the other. It may have no edges.
pub spec fn leads_to(edges: [List<Int>], first: Int, last: Int) -> Bool {
  opaque
  any walk: Walk { is_walk(edges, walk, first, last) }
}

pub spec fn are_mutual(edges: [List<Int>], one: Int, other: Int) -> Bool {
  leads_to(edges, one, other) and leads_to(edges, other, one)
}

// Whether each node that has a group has one of its members' numbers, and shares it with them all.
pub spec fn are_groups(edges: [List<Int>], groups: Map<Int, Int>) -> Bool {
  every node: Int, other: Int {
    if groups.get(node) is some(root) {
      are_mutual(edges, node, root)
        and (groups.get(other) == root) == are_mutual(edges, node, other)
    }
  }
}

spec fn is_reverse(edges: [List<Int>], back: [List<Int>]) -> Bool {
  every source: Int, target: Int {
    has_edge(back, target, source) == has_edge(edges, source, target)
  }
}

fn reversed(edges: [List<Int>]) -> List<List<Int>> {
  claim is_reverse(edges, result)

  var back = List.filled(edges.size, List<Int>())
  for node, targets in edges {
    invariant every source: Int, target: Int {
      has_edge(back, target, source) == (source < node and has_edge(edges, source, target))
    }

    for at, next in targets {
      invariant every source: Int, target: Int {
        has_edge(back, target, source)
          == ((source < node and has_edge(edges, source, target))
            or (source == node and targets[..at].has(target)))
      }

      back[next].push(node)
    }
  }

  back
}

// Returns the nodes that lead both to and from `root`. None of them may be among the `grouped`.
fn group_around(
  edges: [List<Int>],
  back: [List<Int>],
  grouped: Map<Int, Int>,
  root: Int,
) -> List<Int> {
  proved require is_reverse(edges, back)
  proved require every node: Int {
    if are_mutual(edges, root, node) { not grouped.has(node) }
  }

  claim every node: Int { result.has(node) == are_mutual(edges, root, node) }

  ahead = walks.search(edges, [root], node => not grouped.has(node))
  proof search_is_sound(edges, root, ahead, ahead.size)
  proof search_finds_group(edges, root, ahead)

  is_ahead = Set.of(ahead)
  behind = walks.search(back, [root], node => is_ahead.has(node))
  proof walks_reverse(edges, back)
  proof search_is_sound(back, root, behind, behind.size)
  proof search_finds_group(back, root, behind)
  behind
}

// Returns a number for each node, which it shares with just those that it leads both to and from.
pub fn groups(edges: [List<Int>]) -> Map<Int, Int> {
  claim every node in 0..edges.size { result.has(node) }
  claim are_groups(edges, result)

  // Any order gives the same groups. This one starts with those that lead to no others, so that no
  // search leaves its own group, and the time is linear.
  ranks = Graph.of_lists(edges).strongly_connected_components().labels
  roots = List.filled_by(edges.size, node => node).sorted_by(node => ranks[node])

  back = reversed(edges)
  var grouped = Map<Int, Int>()
  proof mutual_is_equivalence(edges)
  for at, root in roots {
    invariant are_groups(edges, grouped)
    invariant every node in roots[..at] { grouped.has(node) }

    if grouped.has(root) { continue }
    members = group_around(edges, back, grouped, root)
    spec before = grouped
    for done, member in members {
      invariant every node: Int {
        grouped.get(node) == if members[..done].has(node) { some(root) } else { before.get(node) }
      }

      grouped[member] = root
    }
  }

  grouped
}

test "nodes share a group if they lead to each other" {
  found = groups([[1], [2, 3], [0], [4], [3], [5], []])
  expect found[0] == found[1] and found[1] == found[2] and found[3] == found[4]
  expect Set.of([found[0], found[3], found[5], found[6]]).size == 4
}
