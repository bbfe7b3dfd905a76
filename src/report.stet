// Puts the results into words.
import io
import unicode
import ./balance { Balanced }
import ./batch { Shortfall }
import ./draft { Draft }
import ./pipeline { Pipeline, Queue, Stage }
import ./printout { Page, Plan, line_of, lines_of, order_of }
import ./progress { Progress }
import ./rates { Mismatch }
import ./ratio { Ratio }
import ./schedule { Scheduler, Step }
import ./sizing
import ./stall { Stall }
import ./verdict { Runnable }

pub const too_many_runs =
  "the rates match, but a stage would run 2^63 times or more in one schedule"

// Steps are gathered into writes of about this many bytes.
const write_size = 1 << 16

// Prints the plan, and then the numbers that its open starts were given.
pub fn write_answer(draft: Draft, take runnable: Runnable, together: Stage?) {
  claim if succeeds {
    io.printed() is some(output)
      and printout.is_right_with_starts(output, draft, old runnable.balanced.pipeline, together)
  }

  section = chosen_starts(draft, runnable.balanced.pipeline)
  write_plan(runnable, together)
  if not section.is_empty() { io.write_stdout(section) }
}

fn chosen_starts(draft: Draft, chosen: Pipeline) -> Text {
  claim result.bytes == printout.starts_section(draft, chosen)

  if draft.open_starts.is_empty() { return "" }

  var text = "\nChosen starts\n"
  for queue in chosen.queues {
    if draft.open_starts.has(queue.line) {
      text.add("{without_start(chosen, queue)} start {queue.start}\n")
    }
  }

  text
}

// Prints the steps as they're chosen. The sizes come last, since they're only known by then.
// It keeps its own buffer, because a proof can't follow a loop inside `io.with_stdout`.
fn write_plan(take runnable: Runnable, together: Stage?) {
  claim if succeeds {
    io.printed() is some(output)
      and printout.is_right(output, old runnable.balanced.pipeline, together)
  }

  // No stall comes to light once printing has begun.
  claim Scheduler.next never failed

  balanced = runnable.into_balanced()
  spec solution = balanced
  runs_table = runs(balanced)
  io.write_stdout("{runs_table}\nSchedule\n")

  var scheduler = Scheduler(balanced, sizing.room_for(balanced, together), together), unwritten = ""
  spec var steps = List<Step>()
  loop {
    invariant scheduler.progress.balanced == solution
    invariant scheduler.batched() == together
    invariant printout.keeps_together(steps, solution.runs, together)
    invariant scheduler.progress.order == order_of(steps)
    invariant every step in steps {
      step.stage < solution.pipeline.names.size and step.times >= 1
    }

    invariant io.printed() is some(output)
      and output + unwritten.bytes
        == runs_table.bytes + "\nSchedule\n".bytes + lines_of(steps, solution.pipeline)

    next = scheduler.next() catch Stall(_) {
      panic("a stall wasn't found by the check of the loops")
    }

    step = next else break
    unwritten.add(step_line(scheduler.progress.balanced.pipeline, step))
    spec steps = steps + [step]
    if unwritten.size >= write_size {
      io.write_stdout(unwritten)
      unwritten.clear()
    }
  }

  sizes_table = sizes(scheduler.progress)
  io.write_stdout("{unwritten}\n{sizes_table}")

  spec plan = Plan { runs: solution.runs, steps, sizes: scheduler.progress.peaks }
  spec page = Page { plan, runs_table: runs_table.bytes, sizes_table: sizes_table.bytes }
  prove plan.is_sound(solution.pipeline)
  prove page.is_laid_out(solution.pipeline)
  prove io.printed() == page.text(solution.pipeline)
}

fn step_line(pipeline: Pipeline, step: Step) -> Text {
  claim step.stage < pipeline.names.size and result.bytes == line_of(step, pipeline)

  name = pipeline.names[step.stage]
  if step.times == 1 { "  {name}\n" } else { "  {name} x{step.times}\n" }
}

fn runs(balanced: Balanced) -> Text {
  claim printout.shows_runs(result.bytes, balanced.pipeline, balanced.runs)

  var rows: List<List<Text>> = [["Stage", "Runs"]]
  for stage, name in balanced.pipeline.names { rows.push([name, "{balanced.runs[stage]}"]) }

  unicode.format_table(rows, [:left, :right])
}

fn sizes(progress: Progress) -> Text {
  claim printout.shows_sizes(result.bytes, progress.balanced.pipeline, progress.peaks)

  pipeline = progress.balanced.pipeline
  var rows: List<List<Text>> = [["Queue", "Line", "Start", "Size"]]
  for index, queue in pipeline.queues {
    invariant rows.size == index + 1 and rows[0] == ["Queue", "Line", "Start", "Size"]

    ends = "{pipeline.names[queue.producer]} -> {pipeline.names[queue.consumer]}"
    rows.push([ends, "{queue.line}", "{queue.start}", "{progress.peaks[index]}"])
  }

  unicode.format_table(rows, [:left, :right, :right, :right])
}

pub fn mismatch(draft: Draft, found: Mismatch) -> Text {
  pipeline = draft.highest
  producer = pipeline.names[found.queue.producer]
  consumer = pipeline.names[found.queue.consumer]
  if found.path.is_empty() {
    return """
      mismatched rates: {producer} doesn't take from its own queue as many items as it adds
      {quoted(draft, found.queue)}
      """
  }

  others = if found.path.size == 1 { "this one needs" } else { "these together need" }
  """
    mismatched rates between {producer} and {consumer}
    This queue needs {pace(found.by_queue, producer, consumer)}:
    {quoted(draft, found.queue)}
    But {others} {pace(found.by_path, producer, consumer)}:
    {found.path.map(queue => quoted(draft, queue)).join("\n")}
    """
}

fn pace(ratio: Ratio, producer: Str, consumer: Str) -> Text {
  noun = if ratio.denominator.to_u64() == 1 { "run" } else { "runs" }
  "{ratio.denominator} {noun} of {producer} for every {ratio.numerator} of {consumer}"
}

pub fn stalled_loop(draft: Draft, found: Stall) -> Text {
  pipeline = draft.highest
  stages = found.queues.map(queue => pipeline.names[queue.producer])
  var text = """
    stalled loop: {stages.join(" -> ")} -> {stages[0]}
    The rates match, but these queues start with too few items to keep it going:
    """

  for queue in found.queues {
    consumer = pipeline.names[queue.consumer]
    runs = found.done[queue.consumer]
    outcome = if runs == 0 { "never runs" } else { "can't get past run {runs}" }
    held = queue.held_after(found.done)
    text.add("\n{quoted(draft, queue)}")
    text.add("\n    {consumer} {outcome}: it needs {queue.consumes}, and the queue holds {held}")
  }

  if not found.queues.any(queue => draft.open_starts.has(queue.line)) {
    text.add("\nWrite \"start auto\" on one of these lines to have the number worked out.")
  }

  text
}

pub fn unknown_stage(name: Str) -> Text { "--together: the pipeline has no stage named \"{name}\"" }

pub fn no_batch(draft: Draft, found: Shortfall, can_raise: Bool) -> Text {
  stage = draft.highest.names[found.queue.consumer]
  text = """
    warning: {stage} can't make all its runs in a row, so this is the usual schedule
    Its loop starts with too few items for one batch:
    {quoted(draft, found.queue)}
        the batch needs {found.needed}, and the queue can gather {found.gathered} before {stage} runs
    """

  if not can_raise { return text }
  "{text}\n--together never raises an open start. To get more items, raise its LOW."
}

// Returns the queue as its line declares it.
fn quoted(draft: Draft, queue: Queue) -> Text {
  ends = without_start(draft.highest, queue)
  if draft.open_starts.get(queue.line) is some(open) { return "{ends} start {open.word}" }
  if queue.start > 0 { "{ends} start {queue.start}" } else { ends }
}

fn without_start(pipeline: Pipeline, queue: Queue) -> Text {
  producer = pipeline.names[queue.producer]
  consumer = pipeline.names[queue.consumer]
  "  line {queue.line}: {producer} {queue.produces} -> {queue.consumes} {consumer}"
}
