import random
import ./tableau { GaveUp }

fn edge(a: Int, b: Int, color: Int = 0) -> Edge { Edge { ends: [a, b], color } }

test "a graph falls into its connected parts" {
  parts = components([edge(1, 2), edge(7, 5), edge(3, 2), edge(1, 3)])
  expect parts.map(it => it.nodes.sorted()) == [[1, 2, 3], [5, 7]]
  expect parts.map(it => it.edges.sorted()) == [[0, 2, 3], [1]]
  expect components([]).is_empty()
}

// Returns none if two of the edges share a node.
fn matching_of(graph: [Edge], edges: [Int]) -> Matching? {
  nodes = edges.flat_map(at => graph[at].ends.map(node => node))
  if Set.of(nodes).size < nodes.size { return none }

  Matching { edges, tally: List.filled_by(3, color => edges.count(at => graph[at].color == color)) }
}

test "the best matchings cover every other one, and not each other" {
  for seed in 0..300 {
    var rng = random.new(seed), budget = Budget { work_left: 1_000_000 }
    graph = List
      .filled_by(11, _ => edge(rng.below(9), rng.below(9), rng.below(3)))
      .filter(it => it.ends[0] != it.ends[1])

    for part in components(graph) {
      found = best(graph, part, 3, edit budget)
      for matching in found {
        expect matching_of(graph, matching.edges) == matching
        expect found.count(other => other.covers(matching)) == 1
      }

      for chosen in 0..1 << graph.size {
        other = matching_of(graph, part.edges.filter(at => ((chosen >> at) & 1) == 1)) else continue
        expect found.any(it => [0, 1, 2].all(color => it.tally[color] >= other.tally[color]))
      }
    }
  }
}

test "gives up when the budget runs out" {
  graph = [edge(0, 1), edge(1, 2)]
  var budget = Budget { work_left: 1 }
  expect best(graph, components(graph)[0], 1, edit budget) fails GaveUp {}
}
