// A slow and obvious reading of the spec, which shares no code with the program. Stages are named
// s0, s1 and so on.
import random
import ./samples

pub data Edge { from: Int, makes: Int, to: Int, takes: Int, start: Int, open: Range? = none }

// An open start may have from `low` items up to its edge's `start`.
pub data Range { low: Int, word: Text }

pub fn input_for(edges: [Edge]) -> Text {
  edges.map(e => "s{e.from} {e.makes} -> {e.takes} s{e.to} start {start_word(e)}\n").join("")
}

fn start_word(e: Edge) -> Text {
  if e.open is some(range) { range.word } else { "{e.start}" }
}

// Tries every combination of numbers for the open starts, counting up with the last line moving
// fastest. Returns the first that works, as plain starts. It doesn't assume that more items help.
pub fn first_choice(edges: [Edge], runs: [Int]) -> List<Edge>? {
  index = edges.find_where(e => e.open is not none) else {
    return if can_finish(edges, runs) { copy edges } else { none }
  }

  e = edges[index]
  low = e.open?.low else panic("it's open")

  // Nothing changes once a queue starts with all that a schedule takes from it.
  for start in low..=min(e.start, low + e.takes * runs[e.to]) {
    var tried = copy edges
    tried[index] = Edge { ..e, start, open: none }
    if first_choice(tried, runs) is some(found) { return found }
  }

  none
}

pub fn chosen_section(edges: [Edge], chosen: [Edge]) -> Text {
  var text = ""
  for index, e in chosen {
    if edges[index].open is none { continue }
    text.add("  line {index + 1}: s{e.from} {e.makes} -> {e.takes} s{e.to} start {e.start}\n")
  }

  if text.is_empty() { "" } else { "\nChosen starts\n{text}" }
}

// Tries every way to give each stage from 1 to `most` runs. A stage with no queue gets 0.
pub fn fewest_runs(edges: [Edge], stages: Int, most: Int) -> List<Int>? {
  var solutions: List<List<Int>> = [[]]
  for stage in 0..stages {
    is_used = edges.any(e => e.from == stage or e.to == stage)
    choices = if is_used { List.filled_by(most, n => n + 1) } else { List.filled(1, 0) }
    solutions = solutions.flat_map(runs => choices.map(n => runs + [n])).filter(runs => {
      edges.all(e => max(e.from, e.to) > stage or runs[e.from] * e.makes == runs[e.to] * e.takes)
    })
  }

  solutions.min_by(runs => runs.sum())
}

// Runs a stage once, and returns what the queues then hold, or none if it lacks input.
fn after_run(edges: [Edge], held: [Int], stage: Int) -> List<Int>? {
  var next = copy held
  for i, e in edges {
    if e.to == stage { next[i] -= e.takes }
    if next[i] < 0 { return none }
    if e.from == stage { next[i] += e.makes }
  }

  next
}

// Runs any stage that can, until none can. One stage's run never blocks another's, so the order
// doesn't matter.
pub fn can_finish(edges: [Edge], runs: [Int], sizes: [Int]? = none) -> Bool {
  var left = copy runs, held = edges.map(e => e.start)
  if not fit(held, sizes) { return false }

  loop {
    before = left.sum()
    for stage in 0..left.size {
      if left[stage] > 0 and after_run(edges, held, stage) is some(next) and fit(next, sizes) {
        held = next
        left[stage] -= 1
      }
    }

    if left.sum() == before { return before == 0 }
  }
}

// The same answer as `can_finish` with no sizes, for runs that are too many to make one at a time.
// It tries each loop of queues by itself.
pub fn loops_can_finish(edges: [Edge], runs: [Int]) -> Bool {
  edges.all(e => loops_from_can_finish([e], edges, runs))
}

// Tries each loop that continues the path, and passes no stage twice.
fn loops_from_can_finish(path: [Edge], edges: [Edge], runs: [Int]) -> Bool {
  reached = path[path.size - 1].to
  if reached == path[0].from {
    var common = runs[reached]
    for e in path { common = common.gcd(runs[e.to]) }

    own_runs = path.map(e => runs[e.to] / common)
    return play_loop(path, own_runs).runs == own_runs
  }

  path.any(e => e.from == reached)
    or edges.all(e => e.from != reached or loops_from_can_finish(path + [e], edges, runs))
}

// For each queue of a loop, how often its consumer ran, and what it then held.
data Played { runs: List<Int>, held: List<i128> }

// Passes items round the loop until each consumer lacks input, or has had its `most` runs.
fn play_loop(links: [Edge], most: [Int]) -> Played {
  var played = Played { runs: List.filled(links.size, 0), held: links.map(e => i128(e.start)) }
  loop {
    before = copy played.runs
    for at, e in links {
      next = (at + 1) % links.size
      times = Int(min(played.held[at] / e.takes, most[at] - played.runs[at]))
      played.runs[at] += times
      played.held[at] -= i128(times) * e.takes
      played.held[next] += i128(times) * links[next].makes
    }

    if played.runs == before { return played }
  }
}

test "the model's two ways to tell a stall agree" (seed: u64) {
  var rng = random.new(seed)
  runs = List.filled_by(6, _ => 1 + rng.below(12))
  edges = samples.tangle(edit rng, runs)
  expect loops_can_finish(edges, runs) == can_finish(edges, runs)
}

// Runs the other stages as far as they can go, and then tries all of the stage's runs in a row.
// Returns the first queue that held too few items for that, and how many it held.
pub fn short_of_batch(edges: [Edge], runs: [Int], stage: Int) -> (Int, Int)? {
  var left = copy runs, held = edges.map(e => e.start), before = -1
  left[stage] = 0
  while left.sum() != before {
    before = left.sum()
    for other in 0..left.size {
      if left[other] > 0 and after_run(edges, held, other) is some(next) {
        held = next
        left[other] -= 1
      }
    }
  }

  for i, e in edges {
    if e.to == stage and e.from != stage and held[i] < e.takes * runs[stage] { return (i, held[i]) }
  }

  none
}

// Tries every combination of numbers for the open starts, and returns whether any allows the batch.
pub fn some_choice_batches(edges: [Edge], runs: [Int], stage: Int) -> Bool {
  index = edges.find_where(e => e.open is not none)
    else return can_finish(edges, runs) and short_of_batch(edges, runs, stage) is none

  e = edges[index]
  low = e.open?.low else panic("it's open")
  for start in reverse low..=min(e.start, low + e.takes * runs[e.to]) {
    var tried = copy edges
    tried[index] = Edge { ..e, start, open: none }
    if some_choice_batches(tried, runs, stage) { return true }
  }

  false
}

// The same queues, if one run of the stage did the work of `times` runs. Its own queue still
// only needs enough for one.
pub fn with_batch(edges: [Edge], stage: Int, times: Int) -> List<Edge> {
  edges.map(e => Edge {
    ..e,
    makes: if e.from == stage and e.to != stage { e.makes * times } else { e.makes },
    takes: if e.to == stage and e.from != stage { e.takes * times } else { e.takes },
  })
}

fn fit(held: [Int], sizes: [Int]?) -> Bool {
  limits = sizes else return true
  every i in 0..held.size { held[i] <= limits[i] }
}

pub data Printed { runs: List<Int>, order: List<Int>, sizes: List<Int> }

pub fn read_output(output: Str, stages: Int) -> Printed {
  sections = output.split_text("\n\n").list()
  expect sections.size == 3

  var printed = Printed { runs: List.filled(stages, 0), order: [], sizes: [] }
  for row in rows(sections[0]) { printed.runs[number(row[0][1..])] = number(row[1]) }
  for row in rows(sections[1]) {
    times = if row.size == 1 { 1 } else { number(row[1][1..]) }
    expect printed.order.last() != number(row[0][1..])  // or the line before stopped short
    expect times <= 1000  // With damaged input, listing each run could take gigabytes.
    printed.order.grow_by(times, number(row[0][1..]))
  }

  printed.sizes = rows(sections[2]).map(row => number(row[5]))
  printed
}

fn rows(section: Str) -> List<List<Str>> { section.lines()[1..].map(line => line.words().list()) }

fn number(word: Str) -> Int { word.to_int() else panic("{word} isn't a number") }

// The plan is safe, and wastes neither room nor lines.
pub fn expect_good_plan(edges: [Edge], printed: Printed, batched: Int? = none) {
  expect_sound(edges, printed)
  expect_no_spare_room(edges, printed, batched)
  expect_full_lines(edges, printed)
}

// Plays the printed schedule one run at a time.
fn expect_sound(edges: [Edge], printed: Printed) {
  starts = edges.map(e => e.start)
  var held = copy starts, peaks = copy starts
  for stage in printed.order {
    held = after_run(edges, held, stage) else panic("s{stage} ran without enough input")
    for i, items in held { peaks[i] = max(peaks[i], items) }
  }

  expect held == starts
  expect peaks == printed.sizes
  for stage, runs in printed.runs { expect printed.order.count(ran => ran == stage) == runs }
}

// No order fits one queue in less than its size while the others keep theirs. If a stage is
// batched, only the orders that have its batch count.
fn expect_no_spare_room(edges: [Edge], printed: Printed, batched: Int?) {
  var queues = copy edges, runs = copy printed.runs
  if batched is some(stage) {
    queues = with_batch(edges, stage, runs[stage])
    runs[stage] = 1
  }

  for index, size in printed.sizes {
    var sizes = copy printed.sizes
    sizes[index] = size - 1
    expect not can_finish(queues, runs, sizes)
  }
}

// Wherever a line ends, its stage has had its runs, lacks input or would overfill a size.
fn expect_full_lines(edges: [Edge], printed: Printed) {
  var held = edges.map(e => e.start), left = copy printed.runs
  for at, stage in printed.order {
    held = after_run(edges, held, stage) else panic("s{stage} ran without enough input")
    left[stage] -= 1
    if left[stage] > 0 and printed.order[at + 1] != stage {
      expect not (after_run(edges, held, stage) is some(next) and fit(next, printed.sizes))
    }
  }
}

// The positions of the queues that a report quotes, in its order.
fn quoted_in(report: Str) -> List<Int> {
  report.lines().filter_map(line => number((try line.strip_prefix("  line ")).cut(':').0) - 1)
}

pub fn quote(edges: [Edge], index: Int) -> Text {
  e = edges[index]
  start = if e.start == 0 and e.open is none { "" } else { " start {start_word(e)}" }
  "  line {index + 1}: s{e.from} {e.makes} -> {e.takes} s{e.to}{start}\n"
}

// The report's queues form a loop, and its numbers are those of playing that loop until it stops.
pub fn expect_true_stall(edges: [Edge], report: Str) {
  named = quoted_in(report)
  links = named.map(index => edges[index])
  for at, e in links { expect e.to == links[(at + 1) % links.size].from }

  Played { runs, held } = play_loop(links, List.filled(links.size, Int.max_value()))
  var expected =
    "balance: stalled loop: {links.map(e => "s{e.from} -> ").join("")}s{links[0].from}\n"
  expected.add("The rates match, but these queues start with too few items to keep it going:\n")
  for at, e in links {
    outcome = if runs[at] == 0 { "never runs" } else { "can't get past run {runs[at]}" }
    expected.add(quote(edges, named[at]))
    expected.add("    s{e.to} {outcome}: it needs {e.takes}, and the queue holds {held[at]}\n")
  }

  if links.all(e => e.open is none) {
    expected.add("Write \"start auto\" on one of these lines to have the number worked out.\n")
  }

  expect report == expected
}

// The report's two routes join the same stages, and need the different paces that it gives.
pub fn expect_true_mismatch(edges: [Edge], report: Str) {
  named = quoted_in(report)
  (first, others) = (edges[named[0]], named[1..])
  if others.is_empty() {
    expect first.from == first.to and first.makes != first.takes
    expect report.ends_with(quote(edges, named[0]))
    return
  }

  by_queue = pace([first], first.from, first.to)
  by_others = pace(others.map(index => edges[index]), first.from, first.to)
  expect by_queue != by_others

  subject = if others.size == 1 { "this one needs" } else { "these together need" }
  expect report
    == "balance: mismatched rates between s{first.from} and s{first.to}\n"
      + "This queue needs {by_queue}:\n{quote(edges, named[0])}"
      + "But {subject} {by_others}:\n{others.map(index => quote(edges, index)).join("")}"
}

// Words the fewest runs of a route's two ends that balance it.
fn pace(route: [Edge], from: Int, to: Int) -> Text {
  var stage = from, near = 1, far = 1
  for e in route {
    expect stage == e.from or stage == e.to
    near *= if stage == e.from { e.takes } else { e.makes }
    far *= if stage == e.from { e.makes } else { e.takes }
    stage = e.from + e.to - stage
  }

  expect stage == to
  common = near.gcd(far)
  "{(near / common).with_noun("run", "runs")} of s{from} for every {far / common} of s{to}"
}
