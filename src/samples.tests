// Draws pipelines whose rates match.
import random
import ./model { Edge }

// Returns a queue that's balanced when the stages run as often as `runs` says.
pub fn matching_edge(edit rng: random.Rng, runs: [Int], from: Int, to: Int) -> Edge {
  items = runs[from] / runs[from].gcd(runs[to]) * runs[to] * (1 + rng.below(2))
  makes = items / runs[from]
  takes = items / runs[to]
  Edge { from, makes, to, takes, start: rng.below(3) * rng.below(makes + takes + 1) }
}

// Gives the queue an open start, in any of its forms.
pub fn opened(edit rng: random.Rng, edge: Edge) -> Edge {
  low = rng.below(3)
  high = low + rng.below(edge.makes + edge.takes + 1)
  (start, open) = match rng.below(3) {
    0 => (Int.max_value(), model.Range { low: 0, word: "auto" })
    1 => (Int.max_value(), model.Range { low, word: "{low}.." })
    else => (high, model.Range { low, word: "{low}..{high}" })
  }

  Edge { ..edge, start, open }
}

// Returns a loop through all the stages, in their order.
pub fn one_loop(edit rng: random.Rng, runs: [Int]) -> List<Edge> {
  List.filled_by(runs.size, from => matching_edge(edit rng, runs, from, (from + 1) % runs.size))
}

// Returns queues whose rates match, with one route between any two stages.
pub fn tree(edit rng: random.Rng, runs: [Int]) -> List<Edge> {
  var edges = List<Edge>()
  for stage in 1..runs.size {
    other = rng.below(stage)
    (from, to) = if rng.below(2) == 0 { (stage, other) } else { (other, stage) }
    edges.push(matching_edge(edit rng, runs, from, to))
  }

  edges
}

// Returns queues among many stages, whose rates match. Most lead to a later stage, and the rest
// start with enough items that they only sometimes stall.
pub fn tangle(edit rng: random.Rng, runs: [Int]) -> List<Edge> {
  var edges = List<Edge>()
  for _ in 0..2 * runs.size {
    (a, b) = (rng.below(runs.size), rng.below(runs.size))
    is_feedback = a == b or rng.below(5) == 0
    (from, to) = if is_feedback { (max(a, b), min(a, b)) } else { (min(a, b), max(a, b)) }
    var edge = matching_edge(edit rng, runs, from, to)
    if is_feedback { edge.start += edge.takes * rng.below(2 * runs[to] + 1) }
    edges.push(edge)
  }

  edges
}

// Returns a healthy loop of two new stages, whose schedule has trillions of steps. It may feed the
// other stages, be fed by them or both, through queues that never hold anyone up.
pub fn long_loop(edit rng: random.Rng, runs: [Int]) -> List<Edge> {
  (a, b) = (runs.size, runs.size + 1)
  (a_runs, b_runs) = (1_000_000_000_061, 1_000_000_000_039)
  var edges: List<Edge> = [
    Edge { from: a, makes: b_runs, to: b, takes: a_runs, start: 0 },
    Edge { from: b, makes: a_runs, to: a, takes: b_runs, start: a_runs + b_runs },
  ]

  for _ in 0..rng.below(4) {
    other = rng.below(runs.size)
    (from, to) = if rng.below(2) == 0 { (a, other) } else { (other, a) }
    edge = matching_edge(edit rng, runs + [a_runs], from, to)
    edges.push(Edge { ..edge, start: 2 * a_runs * runs[other] })
  }

  edges
}

// Returns small loops that are joined into larger ones, and runs that balance them. Each small loop
// goes round at one of the paces, and every start is `auto`.
pub fn loops_at_paces(edit rng: random.Rng, paces: [Int]) -> (List<Edge>, List<Int>) {
  var runs = List<Int>(), ends = List<(Int, Int)>()
  for pace in paces {
    (first, size) = (runs.size, 1 + rng.below(3))
    for at in 0..size {
      runs.push(pace * (1 + rng.below(3)))
      ends.push((first + at, first + (at + 1) % size))
    }

    if first > 0 {
      ends.push((rng.below(first), first + rng.below(size)))
      ends.push((first + rng.below(size), rng.below(first)))
    }
  }

  rng.shuffle(edit ends)
  auto = model.Range { low: 0, word: "auto" }
  edges = ends.map(((from, to)) => {
    Edge { ..matching_edge(edit rng, runs, from, to), start: Int.max_value(), open: auto }
  })

  (edges, runs)
}

// Returns a tangle whose stages run at very different paces, so that its steps often repeat.
pub fn uneven_tangle(edit rng: random.Rng, stages: Int) -> (List<Edge>, List<Int>) {
  runs = List.filled_by(stages, _ => (1 + rng.below(3)) * [1, 12, 240][rng.below(3)])
  var edges = tangle(edit rng, runs)
  for edit edge in edges {
    if edge.from < edge.to { continue }
    edge.start = (edge.makes + edge.takes) * (1 + rng.below(2)) - rng.below(3)
  }

  (edges, runs)
}

// Returns a pipeline with no loop and many routes between its stages, so that queues have to grow.
pub fn bypasses(edit rng: random.Rng) -> (List<Edge>, List<Int>) {
  runs = List.filled_by(3 + rng.below(5), _ => [1, 2, 3, 12, 20, 60][rng.below(6)])
  edges = List.filled_by(runs.size + rng.below(2 * runs.size), _ => {
    from = rng.below(runs.size - 1)
    matching_edge(edit rng, runs, from, from + 1 + rng.below(runs.size - 1 - from))
  })

  (edges, runs)
}
