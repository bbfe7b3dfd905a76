import random
import ./helpers { solved }
import ./model { Edge }
import ./pipeline { Pipeline }
import ./progress { Progress }
import ./verdict { stalled_lines }

test "a loop with no starting items is reported, though another loop would take hours to try" {
  long = "a 1000000000039 -> 1000000000061 b\nb 1000000000061 -> 1000000000039 a start {1 << 42}\n"
  expect stalled_lines("{long}x 1 -> 1 y\ny 1 -> 1 x\ny 1 -> 1 a") == [3, 4]
}

// Finds the stall with no step and no round skipped.
fn stall_by_every_step(loops: Balanced) -> Stall? {
  var scheduler = Scheduler.with_any_room(loops), by_rounds = Progress(loops)
  var steps = 0, rounds_made = 0
  while (scheduler.next() catch found { return found }) is not none {
    steps += 1
    due = max(2 * rounds_made, 1)
    if steps < due * 8 * loops.pipeline.size() { continue }

    for _ in rounds_made..due {
      for stage, runs in loops.runs { _ = by_rounds.run(stage, runs) }
    }

    rounds_made = due
    short = loops.pipeline.queues.filter(queue => by_rounds.held(queue) < queue.consumes)
    if Pipeline(loops.pipeline.names, short).find_loop() is some(queues) {
      return Stall(queues, by_rounds.done)
    }
  }

  none
}

test "of several loops that stall, skipping doesn't change which is reported" (seed: u64) {
  var rng = random.new(seed), edges = List<Edge>()
  for _ in 0..2 + rng.below(2) {
    // A fast loop, and a slow one that it takes some way round.
    (a, b, c, turns) = (edges.size, edges.size + 1, edges.size + 2, 1 + rng.below(3000))
    start = turns / [1, 2, 50, 300][rng.below(4)]
    edges.push(Edge { from: a, makes: 1, to: b, takes: 1, start: 0 })
    edges.push(Edge { from: b, makes: 1, to: a, takes: 1, start: 1 + rng.below(2) })
    edges.push(Edge { from: a + rng.below(2), makes: 1, to: c, takes: turns, start: 0 })
    edges.push(Edge { from: c, makes: turns, to: a, takes: 1, start })
  }

  rng.shuffle(edit edges)
  input = model.input_for(edges)
  expected = stall_by_every_step(solved(input))?.queues.map(queue => queue.line)
  expect stalled_lines(input) == expected
}

// Returns four lines, of which the last two stall after `turns` turns of the first two.
fn stalls_after(name: Str, turns: Int) -> Text {
  "{name} 1 -> 1 {name}2\n{name}2 1 -> 1 {name} start 1\n"
    + "{name} 1 -> {turns + 1} {name}3\n{name}3 {turns + 1} -> 1 {name} start {turns}\n"
}

test "a far earlier stall is the one that's reported, however late both are" {
  (early, late) = (stalls_after("a", each(1, 1 << 30)), stalls_after("b", 1 << 50))
  expect stalled_lines(early + late) == [3, 4]
  expect stalled_lines(late + early) == [7, 8]
}

test "any stall is found just when one would be reported" {
  (start, stalls) = each(((1 << 40) - 1, true), (1 << 40, false))
  loops =
    solved("a 1 -> 1 b\nb 1 -> 1 a start 1\na 1 -> {1 << 40} c\nc {1 << 40} -> 1 a start {start}")
  expect (any_stall(loops) is not none) == stalls
  expect (stall_to_report(loops) is not none) == stalls
}

test "the brief try gives up on a long schedule, as it does on a stall" {
  expect finishes_soon(solved("a 2 -> 3 b\nb 3 -> 2 a start 4"))
  expect not finishes_soon(solved("a 2 -> 3 b\nb 3 -> 2 a start 3"))
  expect not finishes_soon(solved("a 1000 -> 1001 b\nb 1001 -> 1000 a start 2000"))
}
