// Puts the results into words.
import unicode
import ./balance { Balanced }
import ./meaning { has_schedule }
import ./pipeline { Pipeline, Queue }
import ./progress { Progress }
import ./rates { Mismatch }
import ./ratio { Ratio }
import ./schedule { Scheduler }
import ./stall { Stall }
import ./verdict { Runnable }

pub const too_many_runs =
  "the rates match, but a stage would run 2^63 times or more in one schedule"

// Writes each step as it's chosen. The sizes come last, since they're only known by then.
pub fn write_plan<E>(take runnable: Runnable, add: fn([u8]) fails E) {
  // No stall comes to light once printing has begun.
  claim Scheduler.next never failed

  balanced = runnable.into_balanced()
  add("{runs(balanced)}\nSchedule\n")

  var scheduler = Scheduler(balanced)
  loop {
    invariant has_schedule(scheduler.progress.balanced.pipeline)

    next = scheduler.next() catch Stall(_) {
      panic("a stall wasn't found by the check of the loops")
    }

    step = next else break
    name = scheduler.progress.balanced.pipeline.names[step.stage]
    add(if step.times == 1 { "  {name}\n" } else { "  {name} x{step.times}\n" })
  }

  add("\n{sizes(scheduler.progress)}")
}

fn runs(balanced: Balanced) -> Text {
  var rows: List<List<Text>> = [["Stage", "Runs"]]
  for stage, name in balanced.pipeline.names { rows.push([name, "{balanced.runs[stage]}"]) }
  unicode.format_table(rows, [:left, :right])
}

fn sizes(progress: Progress) -> Text {
  pipeline = progress.balanced.pipeline
  var rows: List<List<Text>> = [["Queue", "Line", "Start", "Size"]]
  for index, queue in pipeline.queues {
    ends = "{pipeline.names[queue.producer]} -> {pipeline.names[queue.consumer]}"
    rows.push([ends, "{queue.line}", "{queue.start}", "{progress.peaks[index]}"])
  }

  unicode.format_table(rows, [:left, :right, :right, :right])
}

pub fn mismatch(pipeline: Pipeline, found: Mismatch) -> Text {
  producer = pipeline.names[found.queue.producer]
  consumer = pipeline.names[found.queue.consumer]
  if found.path.is_empty() {
    return """
      mismatched rates: {producer} doesn't take from its own queue as many items as it adds
      {quoted(pipeline, found.queue)}
      """
  }

  others = if found.path.size == 1 { "this one needs" } else { "these together need" }
  """
    mismatched rates between {producer} and {consumer}
    This queue needs {pace(found.by_queue, producer, consumer)}:
    {quoted(pipeline, found.queue)}
    But {others} {pace(found.by_path, producer, consumer)}:
    {found.path.map(queue => quoted(pipeline, queue)).join("\n")}
    """
}

fn pace(ratio: Ratio, producer: Str, consumer: Str) -> Text {
  noun = if ratio.denominator.to_u64() == 1 { "run" } else { "runs" }
  "{ratio.denominator} {noun} of {producer} for every {ratio.numerator} of {consumer}"
}

pub fn stalled_loop(pipeline: Pipeline, found: Stall) -> Text {
  stages = found.queues.map(queue => pipeline.names[queue.producer])
  var text = """
    stalled loop: {stages.join(" -> ")} -> {stages[0]}
    The rates match, but these queues start with too few items to keep it going:
    """

  for queue in found.queues {
    consumer = pipeline.names[queue.consumer]
    runs = found.done[queue.consumer]
    outcome = if runs == 0 { "never runs" } else { "can't get past run {runs}" }
    held = queue.held_after(found.done)
    text.add("\n{quoted(pipeline, queue)}")
    text.add("\n    {consumer} {outcome}: it needs {queue.consumes}, and the queue holds {held}")
  }

  text
}

// Returns the queue as its line declares it.
fn quoted(pipeline: Pipeline, queue: Queue) -> Text {
  producer = pipeline.names[queue.producer]
  consumer = pipeline.names[queue.consumer]
  start = if queue.start > 0 { " start {queue.start}" } else { "" }
  "  line {queue.line}: {producer} {queue.produces} -> {queue.consumes} {consumer}{start}"
}
