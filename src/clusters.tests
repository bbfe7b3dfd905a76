import random
import ./helpers { parsed }

fn lines_with(text: Str, index: Size) -> List<Int> {
  clusters = Clusters.of(parsed(text))
  cluster = clusters.of_queue[index] else return []
  clusters.members[cluster].map(member => member + 1)
}

test "loops that only meet at a stage are apart, until another loop joins them" {
  eight = "a 1 -> 1 b\nb 1 -> 1 c\nc 1 -> 1 b\nb 1 -> 1 a\nb 1 -> 1 b\nc 1 -> 1 out\n"
  expect lines_with(eight, 0) == [1, 4] and lines_with(eight, 1) == [2, 3]
  expect lines_with(eight, 4) == [5] and lines_with(eight, 5) == []
  expect lines_with("{eight}c 1 -> 1 a", 0) == [1, 2, 3, 4, 7]
}

// Adds every loop that continues the path, visiting no stage twice.
fn add_loops(edit loops: List<List<Int>>, ends: [(Int, Int)], path: [Int]) {
  reached = ends[path[path.size - 1]].1
  if reached == ends[path[0]].0 {
    loops.push(path)
  } else if not path.any(index => ends[index].0 == reached) {
    for index, (from, _) in ends {
      if from == reached { add_loops(edit loops, ends, path + [index]) }
    }
  }
}

test "a queue's cluster is all that it reaches through loops that share a queue" (seed: u64) {
  var rng = random.new(seed), loops = List<List<Int>>()
  ends = List.filled_by(1 + rng.below(16), _ => (rng.below(8), rng.below(8)))
  for index in 0..ends.size { add_loops(edit loops, ends, [index]) }

  text = ends.map(((from, to)) => "s{from} 1 -> 1 s{to}\n").join("")
  for index in 0..ends.size {
    var reached = Set<Int>()
    for _ in ends {
      for indexes in loops {
        if indexes.any(other => other == index or reached.has(other)) { reached.extend(indexes) }
      }
    }

    expect lines_with(text, index) == reached.keys().sorted().map(other => other + 1)
  }
}
