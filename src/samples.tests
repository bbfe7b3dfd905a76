// Draws pipelines whose rates match.
import random
import ./model { Edge }

// Returns a queue that's balanced when the stages run as often as `runs` says.
pub fn matching_edge(edit rng: random.Rng, runs: [Int], from: Int, to: Int) -> Edge {
  items = runs[from] / runs[from].gcd(runs[to]) * runs[to] * (1 + rng.below(2))
  makes = items / runs[from]
  takes = items / runs[to]
  Edge { from, makes, to, takes, start: rng.below(3) * rng.below(makes + takes + 1) }
}

// Returns queues among many stages, whose rates match. Most lead to a later stage, and the rest
// start with enough items that they only sometimes stall.
pub fn tangle(edit rng: random.Rng, runs: [Int]) -> List<Edge> {
  var edges = List<Edge>()
  for _ in 0..2 * runs.size {
    (a, b) = (rng.below(runs.size), rng.below(runs.size))
    is_feedback = a == b or rng.below(5) == 0
    (from, to) = if is_feedback { (max(a, b), min(a, b)) } else { (min(a, b), max(a, b)) }
    var edge = matching_edge(edit rng, runs, from, to)
    if is_feedback { edge.start += edge.takes * rng.below(2 * runs[to] + 1) }
    edges.push(edge)
  }

  edges
}

// Returns small loops that are joined into larger ones, and runs that balance them. Each small loop
// goes round at one of the paces, and every start is `auto`.
pub fn loops_at_paces(edit rng: random.Rng, paces: [Int]) -> (List<Edge>, List<Int>) {
  var runs = List<Int>(), ends = List<(Int, Int)>()
  for pace in paces {
    (first, size) = (runs.size, 1 + rng.below(3))
    for at in 0..size {
      runs.push(pace * (1 + rng.below(3)))
      ends.push((first + at, first + (at + 1) % size))
    }

    if first > 0 {
      ends.push((rng.below(first), first + rng.below(size)))
      ends.push((first + rng.below(size), rng.below(first)))
    }
  }

  rng.shuffle(edit ends)
  auto = model.Range { low: 0, word: "auto" }
  edges = ends.map(((from, to)) => {
    Edge { ..matching_edge(edit rng, runs, from, to), start: Int.max_value(), open: auto }
  })

  (edges, runs)
}

// Returns a tangle whose stages run at very different paces, so that its steps often repeat.
pub fn uneven_tangle(edit rng: random.Rng, stages: Int) -> (List<Edge>, List<Int>) {
  runs = List.filled_by(stages, _ => (1 + rng.below(3)) * [1, 12, 240][rng.below(3)])
  var edges = tangle(edit rng, runs)
  for edit edge in edges {
    if edge.from < edge.to { continue }
    edge.start = (edge.makes + edge.takes) * (1 + rng.below(2)) - rng.below(3)
  }

  (edges, runs)
}

// Returns a pipeline with no loop and many routes between its stages, so that queues have to grow.
pub fn bypasses(edit rng: random.Rng) -> (List<Edge>, List<Int>) {
  runs = List.filled_by(3 + rng.below(5), _ => [1, 2, 3, 12, 20, 60][rng.below(6)])
  edges = List.filled_by(runs.size + rng.below(2 * runs.size), _ => {
    from = rng.below(runs.size - 1)
    matching_edge(edit rng, runs, from, from + 1 + rng.below(runs.size - 1 - from))
  })

  (edges, runs)
}
