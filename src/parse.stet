// Reads a pipeline from text that has one queue on each line, such as
// `lidar 1 -> 4 mapper start 2`.
import ./draft { Draft, OpenStart }
import ./pipeline { Count, Pipeline, Queue, Rate, Stage }

pub table Mistake | message: Str {
  not_a_queue     | "expected a queue, such as `lidar 1 -> 4 mapper` or `mapper 4 -> 1 lidar start 4`"
  bad_name        | "a stage's name starts with a letter, and has only A-Z, a-z, 0-9, `_`, `-` and `.`"
  bad_rate        | "a rate is a whole number from 1 to 2^63 - 1"
  bad_start       | "the starting items are a whole number from 0 to 2^63 - 1, `auto`, `LOW..` or `LOW..HIGH`"
  empty_range     | "in `LOW..HIGH`, LOW can't be above HIGH"
  stray_break     | "a line has to end with LF or CR LF, and this has another line break"
}

pub type InvalidInput = bad_line(line: Int, mistake: Mistake) | no_queues

pub fn InvalidInput.message(self) -> Text {
  match self {
    :bad_line(line, mistake) => "line {line}: {mistake.message}"
    :no_queues => "the pipeline has no queues"
  }
}

const name_bytes = ascii_set_where(c => c is 'a'..='z' | 'A'..='Z' | '0'..='9' | '_' | '-' | '.')

// Some editors start a new line at these and others don't, so neither reading is safe.
const other_breaks: List<Text> = ["\r", "\u{b}", "\u{c}", "\u{85}", "\u{2028}", "\u{2029}"]

const byte_order_mark = "\u{feff}"

// Stages are numbered in the order that they're first named.
pub fn draft_from(input: [u8]) -> Draft {
  var stages = Map<Text, Stage>(), queues = List<Queue>(), open_starts = Map<Int, OpenStart>()
  var next_offset = if input.starts_with(byte_order_mark) { byte_order_mark.size } else { 0 }
  for index, text in input[next_offset..].split('\n').list() {
    (line, line_offset) = (index + 1, next_offset)
    next_offset += text.size + 1
    if other_breaks.any(other => text.trim().contains(other)) {
      fail InvalidInput.bad_line(line, :stray_break)
    }

    (before_comment, _) = text.cut('#')
    words = before_comment.words().list()
    if words.is_empty() { continue }

    (queue, low) = queue_from(words, line, edit stages) catch mistake {
      fail InvalidInput.bad_line(line, mistake)
    }

    queues.push(queue)
    if low is some(items) {
      word = words[words.size - 1].utf8() else panic("an open start is ASCII")
      offset = line_offset + before_comment.trim_end().size - word.size
      open_starts[line] = OpenStart { low: items, word, offset }
    }
  }

  if queues.is_empty() { fail InvalidInput.no_queues }
  Draft { highest: Pipeline(stages.keys(), queues), open_starts }
}

// If the start is open, returns the queue at its highest, and the fewest items that it may have.
fn queue_from(words: [[u8]], line: Int, edit stages: Map<Text, Stage>) -> (Queue, Count?) {
  [producer, produces, "->", consumes, consumer, ..] = words else fail Mistake.not_a_queue
  queue = Queue {
    line,
    producer: stage_named(producer, edit stages),
    produces: rate_from(produces),
    consumer: stage_named(consumer, edit stages),
    consumes: rate_from(consumes),
    start: 0,
  }

  (low, high) = match words[5..] {
    [] => return (queue, none)
    ["start", word] => start_from(word)
    else => fail Mistake.not_a_queue
  }

  (Queue { ..queue, start: high }, low)
}

fn stage_named(word: [u8], edit stages: Map<Text, Stage>) -> Stage {
  name = word.utf8() else fail Mistake.bad_name
  if not (word[0].is_letter() and word.all(byte => name_bytes.has(byte))) { fail Mistake.bad_name }

  next = stages.size
  stages.get_or_insert(name, next)
}

fn rate_from(word: [u8]) -> Rate {
  number = word.parse_digits(10) else fail Mistake.bad_rate
  Rate.of(number) else fail Mistake.bad_rate
}

// Returns the two ends of an open start's range. A plain number only has the second.
fn start_from(word: [u8]) -> (Count?, Count) {
  if word == "auto" { return (0, Int.max_value()) }

  (first, some(last)) = word.cut_bytes("..") else return (none, items_from(word))
  low = items_from(first)
  high = if last.is_empty() { Int.max_value() } else { items_from(last) }
  if low > high { fail Mistake.empty_range }
  (low, high)
}

fn items_from(word: [u8]) -> Count { word.parse_digits(10) else fail Mistake.bad_start }
