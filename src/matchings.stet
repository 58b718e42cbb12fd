// Matchings in a graph whose edges have colors. A matching is a set of edges that share no node. A
// graph is a list of edges, and an edge is known by its position in that list.
import ./tableau { Budget }

// The ends are two different nodes. Colors are numbered from 0.
pub data Edge { ends: [Int; 2], color: Int }

pub data Component { nodes: List<Int>, edges: List<Int> = [] }

// `tally` counts the edges of each color.
pub data Matching { edges: List<Int> = [], tally: List<Int> }

// The connected parts of the graph.
pub fn components(graph: [Edge]) -> List<Component> {
  var touching = Map<Int, List<Int>>()
  for at, edge in graph {
    for node in edge.ends { touching.get_or_insert(node, []).push(at) }
  }

  var found = List<Component>(), seen = Set<Int>()
  for first, _ in touching {
    if seen.has(first) { continue }

    seen.add(first)
    var component = Component { nodes: [first] }, visited = 0
    while component.nodes.get(visited) is some(node) {
      visited += 1
      for at in touching.get(node) else panic("every node is an edge's end") {
        [a, b] = graph[at].ends
        if a == node { component.edges.push(at) }
        other = if a == node { b } else { a }
        if not seen.has(other) { component.nodes.push(other) }
        seen.add(other)
      }
    }

    found.push(component)
  }

  found
}

// One matching for each tally that can't be bettered, so that any other has no more edges of any
// color than one of these does. The work grows exponentially, so this is for a dozen nodes or so.
pub fn best(
  graph: [Edge],
  component: Component,
  colors: Int,
  edit budget: Budget,
) -> List<Matching> {
  require component.nodes.size < 63

  steps = component.edges.map(edge => {
    ends = graph[edge].ends.sum(node => {
      1 << (component.nodes.find(node) else panic("a component has its edges' ends"))
    })

    Step { edge, color: graph[edge].color, ends }
  })

  var known = Map.of_pairs([(0, List.filled(1, Matching { tally: List.filled(colors, 0) }))])
  best_among((1 << component.nodes.size) - 1, steps, edit known, edit budget)
}

// Here a set of a component's nodes is an Int, with a bit for each.
data Step { edge: Int, color: Int, ends: Int }

// The first of the nodes is either left alone, or matched by one of its edges.
fn best_among(
  nodes: Int,
  steps: [Step],
  edit known: Map<Int, List<Matching>>,
  edit budget: Budget,
) -> List<Matching> {
  if known.get(nodes) is some(found) { return found }

  first = nodes & (-nodes)

  // allow(may-not-terminate): each call has fewer nodes than its caller.
  var kept = best_among(nodes ^ first, steps, edit known, edit budget)
  for step in steps {
    if (step.ends & first) == 0 or (step.ends & nodes) != step.ends { continue }

    var extended = best_among(nodes ^ step.ends, steps, edit known, edit budget)
    for edit matching in extended {
      budget.spend(kept.size + matching.tally.size)
      matching.edges.push(step.edge)
      matching.tally[step.color] += 1
      if kept.any(other => other.covers(matching)) { continue }

      kept.retain(other => not matching.covers(other))
      kept.push(matching)
    }
  }

  known[nodes] = kept
  kept
}

fn Matching.covers(self, other: Matching) -> Bool {
  for color, count in @tally {
    if count < other.tally[color] { return false }
  }

  true
}
