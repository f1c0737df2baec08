// Finds the definitions that lead to each other. They're the nodes of a graph, as in walks.stet.
part proofs/circles

import graph { Graph }
import ./term_index { DefinitionId }
import ./tokens { Span }
import ./walks { has_edge }

// The words by which one definition depends on another.
pub data Link { source: DefinitionId, target: DefinitionId, words: Span }

pub spec data Walk { nodes: List<Int> }

pub spec fn is_walk(edges: [List<Int>], walk: Walk, first: Int, last: Int) -> Bool {
  nodes = walk.nodes
  nodes.size > 0
    and nodes[0] == first
    and nodes[nodes.size - 1] == last
    and every i in 1..nodes.size { has_edge(edges, nodes[i - 1], nodes[i]) }
}

// Whether some walk along the edges goes from one node to the other. It may have no edges.
pub spec fn leads_to(edges: [List<Int>], first: Int, last: Int) -> Bool {
  opaque
  any walk: Walk { is_walk(edges, walk, first, last) }
}

pub spec fn are_mutual(edges: [List<Int>], one: Int, other: Int) -> Bool {
  leads_to(edges, one, other) and leads_to(edges, other, one)
}

// Whether each node that has a group has one of its members' numbers, and shares it with them all.
pub spec fn are_groups(edges: [List<Int>], groups: Map<Int, Int>) -> Bool {
  every node: Int, other: Int {
    if groups.get(node) is some(root) {
      are_mutual(edges, node, root)
        and (groups.get(other) == root) == are_mutual(edges, node, other)
    }
  }
}

spec fn is_reverse(edges: [List<Int>], back: [List<Int>]) -> Bool {
  every source: Int, target: Int {
    has_edge(back, target, source) == has_edge(edges, source, target)
  }
}

fn reversed(edges: [List<Int>]) -> List<List<Int>> {
  claim is_reverse(edges, result)

  var back = List.filled(edges.size, List<Int>())
  for node, targets in edges {
    for at, next in targets {
      invariant every source: Int, target: Int {
        has_edge(back, target, source)
          == ((source < node and has_edge(edges, source, target))
            or (source == node and targets[..at].has(target)))
      }

      back[next].push(node)
    }
  }

  back
}

// Returns the nodes that lead both to and from `root`. None of them may be among the `grouped`.
fn group_around(
  edges: [List<Int>],
  back: [List<Int>],
  grouped: Map<Int, Int>,
  root: Int,
) -> List<Int> {
  proved require is_reverse(edges, back)
  proved require every node: Int {
    if are_mutual(edges, root, node) { not grouped.has(node) }
  }

  claim every node: Int { result.has(node) == are_mutual(edges, root, node) }

  ahead = walks.search(edges, [root], node => not grouped.has(node))
  proof search_is_sound(edges, root, ahead, ahead.size)
  proof search_finds_group(edges, root, ahead)

  is_ahead = Set.of(ahead)
  behind = walks.search(back, [root], node => is_ahead.has(node))
  proof walks_reverse(edges, back)
  proof search_is_sound(back, root, behind, behind.size)
  proof search_finds_group(back, root, behind)
  behind
}

// Returns a number for each node, which it shares with just those that it leads both to and from.
fn groups(edges: [List<Int>]) -> Map<Int, Int> {
  claim every node in 0..edges.size { result.has(node) }
  claim are_groups(edges, result)

  // Any order gives the same groups. This one starts with those that lead to no others, so that no
  // search leaves its own group, and the time is linear.
  ranks = Graph.of_lists(edges).strongly_connected_components().labels
  roots = List.filled_by(edges.size, node => node).sorted_by(node => ranks[node])

  back = reversed(edges)
  var grouped = Map<Int, Int>()
  proof mutual_is_equivalence(edges)
  for at, root in roots {
    invariant are_groups(edges, grouped)
    invariant every node in roots[..at] { grouped.has(node) }

    if grouped.has(root) { continue }
    members = group_around(edges, back, grouped, root)
    spec before = grouped
    for done, member in members {
      invariant every node: Int {
        grouped.get(node) == if members[..done].has(node) { some(root) } else { before.get(node) }
      }

      grouped[member] = root
    }
  }

  grouped
}

pub spec fn edges_of(links: [List<Link>]) -> [List<Int>] {
  links.map(own => own.map(link => link.target))
}

// `links` has each definition's own links.
pub spec fn are_circles(links: [List<Link>], found: [List<Link>]) -> Bool {
  edges = edges_of(links)

  // Every link that leads back to its source is reported, or another between the same two.
  is_complete = every own in links {
    every link in own {
      if leads_to(edges, link.target, link.source) {
        any circle in found { has_like(circle, link) }
      }
    }
  }

  // Nothing else is.
  is_sound = every circle in found {
    circle.size > 0 and every link in circle {
      0 <= link.source < links.size
        and links[link.source].has(link)
        and leads_to(edges, link.target, link.source)
    }
  }

  // Two links are in one finding exactly if their definitions lead to each other.
  is_grouped = every i, circle in found {
    every j, other_circle in found {
      every link in circle {
        every other in other_circle { (i == j) == are_mutual(edges, link.source, other.source) }
      }
    }
  }

  is_complete and is_sound and is_grouped
}

spec fn is_inside(link: Link, group_of: Map<Int, Int>) -> Bool {
  group_of.get(link.source) == group_of.get(link.target)
}

spec fn has_like(links: [Link], link: Link) -> Bool {
  any each in links { each.source == link.source and each.target == link.target }
}

// Returns the first link to each target that's in its source's own group.
fn within_group(links: [Link], group_of: Map<Int, Int>) -> List<Link> {
  claim every link in result { links.has(link) and is_inside(link, group_of) }
  claim every link in links { has_like(result, link) or not is_inside(link, group_of) }

  var kept = List<Link>(), seen = Set<(DefinitionId, DefinitionId)>()
  for at, link in links {
    invariant every pair in seen {
      any each in kept { each.source == pair.0 and each.target == pair.1 }
    }

    invariant every done in links[..at] { has_like(kept, done) or not is_inside(done, group_of) }

    if group_of[link.source] == group_of[link.target] and seen.add((link.source, link.target)) {
      kept.push(link)
    }
  }

  kept
}

fn by_group(links: [Link], group_of: Map<Int, Int>) -> List<List<Link>> {
  claim every link in links {
    any circle in result { circle.has(link) }
  }

  claim every circle in result {
    circle.size > 0 and every link in circle { links.has(link) }
  }

  claim every i, circle in result {
    every j, other_circle in result {
      every link in circle {
        every other in other_circle {
          (i == j) == (group_of.get(link.source) == group_of.get(other.source))
        }
      }
    }
  }

  var found = Map<Int?, List<Link>>()
  for at, link in links {
    invariant every done in links[..at] {
      found.get(group_of.get(done.source)) is some(circle) and circle.has(done)
    }

    invariant every group, circle in found {
      circle.size > 0
        and every each in circle { links.has(each) and group_of.get(each.source) == group }
    }

    found.get_or_insert(group_of.get(link.source), []).push(link)
  }

  found.values()
}

// Returns each group of definitions that depend on each other, as the links between them.
pub fn find(links: [List<Link>]) -> List<List<Link>> {
  proved require every id, own in links {
    every link in own { link.source == id }
  }

  claim are_circles(links, result)

  edges = links.map(own => own.map(link => link.target))
  group_of = groups(edges)
  prove every own in links {
    every link in own {
      (group_of.get(link.source) == group_of.get(link.target))
        == leads_to(edges, link.target, link.source)
    }
  } by {
    edge_leads(edges, link.source, link.target)
  }

  kept = within_group(links.flat_map(own => copy own), group_of)
  found = by_group(kept, group_of)
  prove every circle in found {
    every link in circle { kept.has(link) and group_of.has(link.source) }
  }

  found
}

test "nodes share a group if they lead to each other" {
  found = groups([[1], [2, 3], [0], [4], [3], [5], []])
  expect found[0] == found[1] and found[1] == found[2] and found[3] == found[4]
  expect Set.of([found[0], found[3], found[5], found[6]]).size == 4
}
