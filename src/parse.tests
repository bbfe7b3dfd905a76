import random
import ./helpers { pick }

test "reads queues, and skips comments and blank lines" {
  pipeline =
    draft_from("# Mapping\n\nlidar 1 -> 4 map_2\r\n map_2\t4 -> 1 lidar start 5 # poses").highest
  expect pipeline.names == ["lidar", "map_2"]
  expect pipeline.queues == [
    Queue { line: 3, producer: 0, produces: 1, consumer: 1, consumes: 4, start: 0 },
    Queue { line: 4, producer: 1, produces: 4, consumer: 0, consumes: 1, start: 5 },
  ]
}

test "a page break, a doubled CR and a comment that isn't UTF-8 do no harm" {
  input = concat(["\u{c}a 1 -> 1 b\r\r\n\u{c}\nb 1 -> 1 c # caf", [0xe9, 0x85], " scans\r"])
  expect draft_from(input).highest.queues.map(queue => queue.line) == [1, 3]
}

test "any numbers read back as they were written" (produces: Rate, consumes: Rate, start: Count) {
  expect draft_from("a {produces} -> {consumes} a start {start}").highest.queues
    == [Queue { line: 1, producer: 0, produces, consumer: 0, consumes, start }]
}

test "an open start is read as the two ends of its range" {
  most = Int.max_value()
  (word, low, high) = each(
    ("auto", 0, most),
    ("2..", 2, most),
    ("{most}..", most, most),
    ("3..3", 3, 3),
    ("007..010", 7, 10),
    ("0..{most}", 0, most),
  )

  draft = draft_from("auto 1 -> 1 start start 6\n\nstart 1 -> 1 auto start {word} # start 9..")
  expect draft.highest.queues.map(queue => queue.start) == [6, high]
  expect draft.open_starts.map((line, open) => (line, open.low)) == [(3, low)]
}

test "any other word after `start` is refused" {
  word = each("..", "..8", "1...3", "1..2..3", "1.", "-1..", "1..+3", "Auto", "auto..", "0..auto")
  expect draft_from("a 1 -> 1 b start {word}") fails InvalidInput.bad_line(1, :bad_start)

  too_large = each("9223372036854775808..", "0..9223372036854775808")
  expect draft_from("a 1 -> 1 b start {too_large}") fails InvalidInput.bad_line(1, :bad_start)
}

test "a mistake is reported with its line" {
  (text, mistake) = each(
    ("a 1 -> 1", Mistake.not_a_queue),
    ("a 1 <- 1 b", Mistake.not_a_queue),
    ("a 1 -> 1 b 4", Mistake.not_a_queue),
    ("a 1 -> 1 b start", Mistake.not_a_queue),
    ("a 1 -> 1 b start 4 5", Mistake.not_a_queue),
    ("1 a -> 1 b", Mistake.bad_name),
    ("a 1 -> 1 b,", Mistake.bad_name),
    ("a 0 -> 1 b", Mistake.bad_rate),
    ("a 1 -> -1 b", Mistake.bad_rate),
    ("a 1.5 -> 1 b", Mistake.bad_rate),
    ("a 9223372036854775808 -> 1 b", Mistake.bad_rate),
    ("a 1 -> 1 b start -1", Mistake.bad_start),
    ("a 1 -> 1 b start 9223372036854775808", Mistake.bad_start),
    ("a 1 -> 1 b start 5..3", Mistake.empty_range),
    ("a 1 -> 1 b start 1 .. 3", Mistake.not_a_queue),
    ("a 1 -> 1 b auto", Mistake.not_a_queue),
    ("a 1 -> 1 b\rb 1 -> 1 a", Mistake.stray_break),
    ("# feedback\u{2028}b 1 -> 1 a", Mistake.stray_break),
  )

  expect draft_from("x 1 -> 1 y\n{text}\n") fails InvalidInput.bad_line(2, mistake)
}

expect draft_from("") fails InvalidInput.no_queues
expect draft_from("# nothing yet\n") fails InvalidInput.no_queues

test "damaged input is read or refused, without a panic" (position: u8, byte: u8) {
  var input = copy "a 1 -> 4 b # scans\nb 4 -> 1 a start 4\n".bytes
  input[Int(position) % input.size] = byte
  _ = draft_from(input) catch _ {}
}

test "names that differ only in case or punctuation are different stages" {
  pipeline = draft_from("map 1 -> 1 Map\nmap.2 1 -> 1 map-2\nmap_2 1 -> 1 map").highest
  expect pipeline.names == ["map", "Map", "map.2", "map-2", "map_2"]
  expect pipeline.queues.map(queue => (queue.producer, queue.consumer)) == [(0, 1), (2, 3), (4, 0)]
}

const usual_endings: List<Text> = ["\n", "\r\n"]

// Everything else that Unicode says ends a line, and so that an editor may show as a new one.
const other_endings: List<Text> = ["\r", "\u{b}", "\u{c}", "\u{85}", "\u{2028}", "\u{2029}"]

const gaps: List<Text> = [" ", "\t", " \t "]
const remarks: List<Text> = ["", " ", "#", " # scans", "# a 1 -> 1 b", " ## 5 \u{b5}s\t# start 9"]

// Returns a file whose lines end in any of these ways, and its queues as `queues_read` words them.
fn written(edit rng: random.Rng, endings: [Text]) -> (Text, List<Text>) {
  var text = "", queues = List<Text>()
  for line in 1..=1 + rng.below(6) {
    if line == 1 or rng.below(4) > 0 {
      queue = "s{rng.below(3)} {1 + rng.below(2)} -> {1 + rng.below(2)} s{rng.below(3)}"
      start = rng.below(2)
      queues.push("{line}: {queue} start {start}")
      words = if start == 0 and rng.below(2) == 0 { queue } else { "{queue} start {start}" }
      text.add(pick(edit rng, gaps).repeat(rng.below(2)) + words.replace(" ", pick(edit rng, gaps)))
    }

    text.add(pick(edit rng, remarks))
    text.add(pick(edit rng, endings))
  }

  (text, queues)
}

fn queues_read(pipeline: Pipeline) -> List<Text> {
  pipeline.queues.map(queue => {
    (producer, consumer) = (pipeline.names[queue.producer], pipeline.names[queue.consumer])
    "{queue.line}: {producer} {queue.produces} -> {queue.consumes} {consumer} start {queue.start}"
  })
}

test "every queue is read as it was written, whatever the spacing and comments" (seed: u64) {
  var rng = random.new(seed)
  (text, queues) = written(edit rng, usual_endings)
  pipeline = draft_from(text).highest
  expect queues_read(pipeline) == queues
  expect Set.of(pipeline.names).size == pipeline.names.size
}

test "however its lines end, a file is read whole or refused" (seed: u64) {
  var rng = random.new(seed)
  (text, queues) = written(edit rng, usual_endings + other_endings)
  draft = draft_from(text) catch _ { return }

  // Which line a queue is on depends on what counts as ending one.
  expect queues_read(draft.highest).map(queue => queue.cut(':').1)
    == queues.map(queue => queue.cut(':').1)
}
