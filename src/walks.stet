// Searches a graph. Its nodes are numbered from 0, and `edges` has the nodes that each leads to.

pub spec fn has_edge(edges: [List<Int>], source: Int, target: Int) -> Bool {
  0 <= source < edges.size and edges[source].has(target)
}

// Nodes in the order that they were found, each once.
type Queue { nodes: List<Int> = [], seen: Set<Int> = Set() }
  claim every node: Int { @seen.has(node) == @nodes.has(node) }
  claim every at, node in @nodes {
    every earlier in 0..at { @nodes[earlier] != node }
  }

fn Queue.add(edit self, node: Int) {
  claim @nodes == if (old @nodes).has(node) { old @nodes } else { old @nodes + [node] }

  if @seen.add(node) { @nodes.push(node) }
}

// Whether a node's edges all lead into `nodes`, or else to where a search may not enter.
spec fn is_followed(
  edges: [List<Int>],
  node: Int,
  nodes: [Int],
  may_enter: fn(Int) -> Bool,
) -> Bool {
  0 <= node < edges.size and every next in edges[node] { nodes.has(next) or not may_enter(next) }
}

// Whether each node is a start, or was entered from an earlier one.
spec fn are_reached(
  edges: [List<Int>],
  starts: [Int],
  nodes: [Int],
  may_enter: fn(Int) -> Bool,
) -> Bool {
  every at, node in nodes {
    starts.has(node)
      or (may_enter(node) and any earlier in 0..at { has_edge(edges, nodes[earlier], node) })
  }
}

// Returns `starts` and all that they lead to, nearest first, through nodes that it may enter.
pub fn search(edges: [List<Int>], starts: [Int], may_enter: fn(Int) -> Bool) -> List<Int> {
  claim every start in starts { result.has(start) }
  claim every node in result { is_followed(edges, node, result, may_enter) }
  claim are_reached(edges, starts, result, may_enter)
  claim every at, node in result {
    every earlier in 0..at { result[earlier] != node }
  }

  var found = Queue {}, done: Size = 0
  for at, start in starts {
    invariant every node: Int { found.nodes.has(node) == starts[..at].has(node) }

    found.add(start)
  }

  while done < found.nodes.size {
    invariant done <= found.nodes.size and every start in starts { found.nodes.has(start) }
    invariant every at in 0..done { is_followed(edges, found.nodes[at], found.nodes, may_enter) }
    invariant are_reached(edges, starts, found.nodes, may_enter)

    spec before = found.nodes
    node = found.nodes[done]
    for at, next in edges[node] {
      invariant before.is_prefix_of(found.nodes)
      invariant every other in edges[node][..at] { found.nodes.has(other) or not may_enter(other) }
      invariant are_reached(edges, starts, found.nodes, may_enter)

      if may_enter(next) { found.add(next) }
    }

    done += 1
  }

  found.nodes
}

test "a search finds the nearest nodes first, and only enters where it may" {
  edges: List<List<Int>> = [[2, 1], [3], [0, 4], [], [5], []]
  expect search(edges, [0, 0], _ => true) == [0, 2, 1, 4, 3, 5]
  expect search(edges, [0], node => node != 2) == [0, 1, 3]
}
