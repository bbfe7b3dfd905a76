// The wording of each fault and warning. src/main.stet sends them to standard error.
import ./batch { Shortfall }
import ./draft { Draft }
import ./layout { without_start }
import ./pipeline { Queue }
import ./rates { Mismatch }
import ./ratio { Ratio }
import ./stall { Stall }

pub const too_many_runs =
  "the rates match, but a stage would run 2^63 times or more in one schedule"

pub fn mismatch(draft: Draft, found: Mismatch) -> Text {
  pipeline = draft.highest
  producer = pipeline.names[found.queue.producer]
  consumer = pipeline.names[found.queue.consumer]
  if found.path.is_empty() {
    return """
      mismatched rates: {producer} doesn't take from its own queue as many items as it adds
      {quoted(draft, found.queue)}
      """
  }

  others = if found.path.size == 1 { "this one needs" } else { "these together need" }
  """
    mismatched rates between {producer} and {consumer}
    This queue needs {pace(found.by_queue, producer, consumer)}:
    {quoted(draft, found.queue)}
    But {others} {pace(found.by_path, producer, consumer)}:
    {found.path.map(queue => quoted(draft, queue)).join("\n")}
    """
}

fn pace(ratio: Ratio, producer: Str, consumer: Str) -> Text {
  noun = if ratio.denominator.to_u64() == 1 { "run" } else { "runs" }
  "{ratio.denominator} {noun} of {producer} for every {ratio.numerator} of {consumer}"
}

pub fn stalled_loop(draft: Draft, found: Stall) -> Text {
  pipeline = draft.highest
  stages = found.queues.map(queue => pipeline.names[queue.producer])
  var text = """
    stalled loop: {stages.join(" -> ")} -> {stages[0]}
    The rates match, but these queues start with too few items to keep it going:
    """

  for queue in found.queues {
    consumer = pipeline.names[queue.consumer]
    runs = found.done[queue.consumer]
    outcome = if runs == 0 { "never runs" } else { "can't get past run {runs}" }
    held = queue.held_after(found.done)
    text.add("\n{quoted(draft, queue)}")
    text.add("\n    {consumer} {outcome}: it needs {queue.consumes}, and the queue holds {held}")
  }

  if not found.queues.any(queue => draft.open_starts.has(queue.line)) {
    text.add("\nWrite \"start auto\" on one of these lines to have the number worked out.")
  }

  text
}

pub fn unknown_stage(name: Str) -> Text { "--together: the pipeline has no stage named \"{name}\"" }

pub fn no_batch(draft: Draft, found: Shortfall, can_raise: Bool) -> Text {
  stage = draft.highest.names[found.queue.consumer]
  text = """
    warning: {stage} can't make all its runs in a row, so this is the usual schedule
    Its loop starts with too few items for one batch:
    {quoted(draft, found.queue)}
        the batch needs {found.needed}, and the queue can gather {found.gathered} before {stage} runs
    """

  if not can_raise { return text }
  "{text}\n--together never raises an open start. To get more items, raise its LOW."
}

// Returns the queue as its line declares it.
fn quoted(draft: Draft, queue: Queue) -> Text {
  ends = without_start(draft.highest, queue)
  if draft.open_starts.get(queue.line) is some(open) { return "{ends} start {open.word}" }
  if queue.start > 0 { "{ends} start {queue.start}" } else { ends }
}
