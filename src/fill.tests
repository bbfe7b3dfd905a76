import random
import ./helpers { pick }
import ./parse

const words: List<Text> = ["auto", "0..", "07..0900", "3..3"]
const line_starts: List<Text> = ["", " \t", "\u{c}"]
const line_ends: List<Text> = ["", " \t", "\r", " \u{c}\r\r", "#auto", " # \u{b5}s start 0.. \r"]

test "every byte but the open starts' words is kept, whatever the layout" (seed: u64) {
  var rng = random.new(seed)
  var input = copy pick(edit rng, ["", "\u{feff}"]).bytes
  var expected = copy input
  for line in 0..=rng.below(6) {
    gap = if line == 0 { concat([]) } else { concat(["\n# caf", [0xe9], " start auto\n"]) }
    before = concat([gap, pick(edit rng, line_starts), "auto 1 -> 1 auto\tstart  "])
    after = pick(edit rng, line_ends)
    (word, number) = if rng.below(3) == 0 { ("05", "05") } else { (pick(edit rng, words), "42") }
    input.extend(concat([before, word, after]))
    expected.extend(concat([before, number, after]))
  }

  draft = parse.draft_from(input)
  queues = draft.highest.queues.map(queue => pipeline.Queue { ..queue, start: 42 })
  expect filled(input, draft, Pipeline(draft.highest.names, queues)) == expected
}
