// The input again, with the chosen numbers in place of its open starts.
import ./draft { Draft }
import ./pipeline { Pipeline }

// It works on bytes, since a comment needn't be UTF-8.
pub fn filled(input: [u8], draft: Draft, chosen: Pipeline) -> List<u8> {
  claim result == with_numbers(input, draft, chosen)

  var output = List<u8>(), copied = 0
  for done, queue in chosen.queues {
    invariant copied >= 0 and every end in copied..=input.size {
      output + input[copied..end] == rewritten(input, end, draft, chosen, done)
    }

    open = draft.open_starts.get(queue.line) else continue
    output.extend(input[copied..open.offset])
    output.extend("{queue.start}")
    copied = open.offset + open.word.size
  }

  output.extend(input[copied..])
  output
}

// Each open start's word is replaced by its queue's number, and every other byte is kept.
pub spec fn with_numbers(input: [u8], draft: Draft, chosen: Pipeline) -> [u8] {
  rewritten(input, input.size, draft, chosen, chosen.queues.size)
}

// The input up to `end`, with numbers for the open starts of the first `count` queues.
spec fn rewritten(input: [u8], end: Int, draft: Draft, chosen: Pipeline, count: Int) -> [u8] {
  decreases max(count, 0)

  queue = chosen.queues.get(count - 1) else return input.slice(0, end) else []
  open =
    draft.open_starts.get(queue.line) else return rewritten(input, end, draft, chosen, count - 1)
  rewritten(input, open.offset, draft, chosen, count - 1)
    + signed_decimal(queue.start)
    + (input.slice(open.offset + open.word.size, end) else [])
}
