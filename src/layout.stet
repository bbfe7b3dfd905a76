// The text of each part of an answer.
import unicode
import ./balance { Balanced }
import ./draft { Draft }
import ./pipeline { Pipeline, Queue }
import ./printout { line_of }
import ./progress { Progress }
import ./schedule { Step }

pub fn runs_table(balanced: Balanced) -> Text {
  claim printout.shows_runs(result.bytes, balanced.pipeline, balanced.runs)

  var rows: List<List<Text>> = [["Stage", "Runs"]]
  for stage, name in balanced.pipeline.names { rows.push([name, "{balanced.runs[stage]}"]) }

  unicode.format_table(rows, [:left, :right])
}

pub fn step_line(pipeline: Pipeline, step: Step) -> Text {
  claim step.stage < pipeline.names.size and result.bytes == line_of(step, pipeline)

  name = pipeline.names[step.stage]
  if step.times == 1 { "  {name}\n" } else { "  {name} x{step.times}\n" }
}

pub fn sizes_table(progress: Progress) -> Text {
  claim printout.shows_sizes(result.bytes, progress.balanced.pipeline, progress.peaks)

  pipeline = progress.balanced.pipeline
  var rows: List<List<Text>> = [["Queue", "Line", "Start", "Size"]]
  for index, queue in pipeline.queues {
    invariant rows.size == index + 1 and rows[0] == ["Queue", "Line", "Start", "Size"]

    ends = "{pipeline.names[queue.producer]} -> {pipeline.names[queue.consumer]}"
    rows.push([ends, "{queue.line}", "{queue.start}", "{progress.peaks[index]}"])
  }

  unicode.format_table(rows, [:left, :right, :right, :right])
}

pub fn chosen_starts(draft: Draft, chosen: Pipeline) -> Text {
  claim result.bytes == printout.starts_section(draft, chosen)

  if draft.open_starts.is_empty() { return "" }

  var text = "\nChosen starts\n"
  for queue in chosen.queues {
    if draft.open_starts.has(queue.line) {
      text.add("{without_start(chosen, queue)} start {queue.start}\n")
    }
  }

  text
}

pub fn without_start(pipeline: Pipeline, queue: Queue) -> Text {
  producer = pipeline.names[queue.producer]
  consumer = pipeline.names[queue.consumer]
  "  line {queue.line}: {producer} {queue.produces} -> {queue.consumes} {consumer}"
}
