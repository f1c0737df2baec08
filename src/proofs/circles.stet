// Facts about walks, which the proofs of circles need.
part of circles

proof fn walk_leads(edges: [List<Int>], walk: Walk, first: Int, last: Int) {
  require is_walk(edges, walk, first, last)
  claim leads_to(edges, first, last)
}

proof fn leads_to_itself(edges: [List<Int>], node: Int) {
  claim leads_to(edges, node, node)

  walk_leads(edges, Walk { nodes: [node] }, node, node)
}

pub proof fn edge_leads(edges: [List<Int>], source: Int, target: Int) {
  require has_edge(edges, source, target)
  claim leads_to(edges, source, target)

  walk_leads(edges, Walk { nodes: [source, target] }, source, target)
}

proof fn walks_join(edges: [List<Int>], first: Int, middle: Int, last: Int) {
  require leads_to(edges, first, middle), leads_to(edges, middle, last)
  claim leads_to(edges, first, last)
  prove every one: Walk, other: Walk {
    if is_walk(edges, one, first, middle) and is_walk(edges, other, middle, last) {
      leads_to(edges, first, last)
    }
  } by {
    walk_leads(edges, Walk { nodes: one.nodes + other.nodes[1..] }, first, last)
  }
}

pub proof fn mutual_is_equivalence(edges: [List<Int>]) {
  claim every node: Int { leads_to(edges, node, node) } by { leads_to_itself(edges, node) }
  claim every first: Int, middle: Int, last: Int {
    if leads_to(edges, first, middle) and leads_to(edges, middle, last) {
      leads_to(edges, first, last)
    }
  } by {
    walks_join(edges, first, middle, last)
  }
}

proof fn walk_reverses(edges: [List<Int>], back: [List<Int>], first: Int, last: Int) {
  require is_reverse(edges, back), leads_to(edges, first, last)
  claim leads_to(back, last, first)
  prove every walk: Walk {
    if is_walk(edges, walk, first, last) { leads_to(back, last, first) }
  } by {
    walk_leads(back, Walk { nodes: walk.nodes.reversed() }, last, first)
  }
}

proof fn walks_reverse(edges: [List<Int>], back: [List<Int>]) {
  require is_reverse(edges, back)
  claim every first: Int, last: Int {
    if leads_to(edges, first, last) { leads_to(back, last, first) }
  } by {
    walk_reverses(edges, back, first, last)
  }

  claim every first: Int, last: Int {
    if leads_to(back, first, last) { leads_to(edges, last, first) }
  } by {
    walk_reverses(back, edges, first, last)  // The same argument, with the two graphs swapped.
  }
}

// The root leads to each of the first `count` nodes that a search from it found.
proof fn search_is_sound(edges: [List<Int>], root: Int, found: [Int], count: Int) {
  require 0 <= count <= found.size
  require every at, node in found {
    node == root or any earlier in 0..at { has_edge(edges, found[earlier], node) }
  }

  claim every at in 0..count { leads_to(edges, root, found[at]) }

  if count == 0 { return }
  search_is_sound(edges, root, found, count - 1)
  leads_to_itself(edges, root)
  node = found[count - 1]
  prove every earlier in 0..count - 1 {
    if has_edge(edges, found[earlier], node) { leads_to(edges, root, node) }
  } by {
    edge_leads(edges, found[earlier], node)
    walks_join(edges, root, found[earlier], node)
  }
}

// Whether a search followed every edge into the root's group.
spec fn follows_group(edges: [List<Int>], root: Int, found: [Int]) -> Bool {
  found.has(root) and every node: Int, next: Int {
    if found.has(node) and has_edge(edges, node, next) and are_mutual(edges, root, next) {
      found.has(next)
    }
  }
}

// Every node on a walk from the root and back is in its group, so the search went along that walk.
proof fn search_follows_walk(edges: [List<Int>], root: Int, found: [Int], walk: Walk, last: Int) {
  require follows_group(edges, root, found),
    is_walk(edges, walk, root, last),
    leads_to(edges, last, root)
  claim found.has(last)
  decreases walk.nodes.size

  size = walk.nodes.size
  if size == 1 { return }
  before = walk.nodes[size - 2]

  // The root leads to `last`, and `before` leads back to the root through it.
  walk_leads(edges, walk, root, last)
  edge_leads(edges, before, last)
  walks_join(edges, before, last, root)
  search_follows_walk(edges, root, found, Walk { nodes: walk.nodes[..size - 1] }, before)
}

proof fn search_finds_group(edges: [List<Int>], root: Int, found: [Int]) {
  require follows_group(edges, root, found)
  claim every node: Int {
    if are_mutual(edges, root, node) { found.has(node) }
  }

  prove every node: Int, walk: Walk {
    if is_walk(edges, walk, root, node) and leads_to(edges, node, root) { found.has(node) }
  } by {
    search_follows_walk(edges, root, found, walk, node)
  }
}
