import random
import ./helpers { solved }
import ./model
import ./samples

fn finding_for(text: Str, budget: Int) -> Finding { search(solved(text), budget) }

test "some loop stalls just when the pipeline does" (seed: u64) {
  var rng = random.new(seed)
  runs = List.filled_by(2 + rng.below(6), _ => 1 + rng.below(12))
  edges = samples.tangle(edit rng, runs)
  match finding_for(model.input_for(edges), 1_000_000) {
    :clear => expect model.can_finish(edges, runs)
    :stalled(found) => expect not model.can_finish(found.queues.map(q => edges[q.line - 1]), runs)
    :gave_up => panic("a small tangle has few loops")
  }
}

test "a stalled loop has the most runs that it could make by itself" {
  text = "a 1 -> 1 b\nb 1 -> 1 a start 1\nb 5 -> 7 c\nc 7 -> 5 a start 10"
  expect finding_for(text, 100) is :stalled(found) and found.done == [4, 4, 2]
}

test "it gives up when its budget is spent" {
  text = "a 1000 -> 1001 b\nb 1001 -> 1000 a start 2000"
  expect finding_for(text, 1000) is :gave_up and finding_for(text, 3000) is :clear
}
