// What it means for the output to be right. These terms share no code with src/layout.stet.
import unicode { Align }
import ./draft { Draft }
import ./meaning { is_schedule, is_smallest, is_solution, never_overfills, reaches, then_run }
import ./pipeline { Pipeline, Queue, Stage }
import ./schedule { Step }

// What the output tells its reader.
pub spec data Plan { runs: List<Int>, steps: List<Step>, sizes: List<Int> }

// The output spells out a plan, and nothing else, and that plan keeps every rule.
pub spec fn is_right(output: [u8], pipeline: Pipeline, together: Stage?) -> Bool {
  any page: Page {
    page.plan.is_sound(pipeline)
      and keeps_together(page.plan.steps, page.plan.runs, together)
      and page.is_laid_out(pipeline)
      and output == page.text(pipeline)
  }
}

// A step of that stage has all its runs, so a sound plan has just one such step.
pub spec fn keeps_together(steps: [Step], runs: [Int], together: Stage?) -> Bool {
  every step in steps {
    if step.stage == together { runs.get(step.stage) == step.times }
  }
}

pub spec fn Plan.is_sound(self, pipeline: Pipeline) -> Bool {
  order = order_of(@steps)
  is_solution(pipeline, @runs)
    and is_smallest(pipeline.queues, @runs)
    and (every step in @steps { step.stage < pipeline.names.size and step.times >= 1 })
    and is_schedule(pipeline, order)
    and (every stage, runs in @runs { order.count_of(stage) == runs })
    and @sizes.size == pipeline.queues.size
    and every index, queue in pipeline.queues {
      never_overfills(queue, order, @sizes[index]) and reaches(queue, order, @sizes[index])
    }
}

// The runs that someone makes by following the steps.
pub spec fn order_of(steps: [Step]) -> [Stage] {
  last = steps.last() else return []
  then_run(order_of(steps[..steps.size - 1]), last.stage, last.times)
}

// A plan, and the text of its two tables.
pub spec data Page { plan: Plan, runs_table: List<u8>, sizes_table: List<u8> }

pub spec fn Page.is_laid_out(self, pipeline: Pipeline) -> Bool {
  shows_runs(@runs_table, pipeline, @plan.runs) and shows_sizes(@sizes_table, pipeline, @plan.sizes)
}

pub spec fn Page.text(self, pipeline: Pipeline) -> [u8] {
  @runs_table + "\nSchedule\n".bytes + lines_of(@plan.steps, pipeline) + ['\n'] + @sizes_table
}

pub spec fn lines_of(steps: [Step], pipeline: Pipeline) -> [u8] {
  last = steps.last() else return []
  lines_of(steps[..steps.size - 1], pipeline) + line_of(last, pipeline)
}

pub spec fn line_of(step: Step, pipeline: Pipeline) -> [u8] {
  name = pipeline.names.get(step.stage) else return []
  times = if step.times == 1 { "".bytes } else { " x".bytes + signed_decimal(step.times) }
  "  ".bytes + name.bytes + times + ['\n']
}

pub spec fn shows_runs(table: [u8], pipeline: Pipeline, runs: [Int]) -> Bool {
  runs.size == pipeline.names.size and any rows: List<List<Text>> {
    is_table(table, rows, [:left, :right])
      and rows.size == runs.size + 1
      and rows[0] == ["Stage", "Runs"]
      and every stage, name in pipeline.names { is_runs_row(rows[stage + 1], name, runs[stage]) }
  }
}

pub spec fn is_runs_row(cells: [Text], name: Str, runs: Int) -> Bool {
  cells.size == 2 and cells[0] == name and cells[1].bytes == signed_decimal(runs)
}

pub spec fn shows_sizes(table: [u8], pipeline: Pipeline, sizes: [Int]) -> Bool {
  sizes.size == pipeline.queues.size and any rows: List<List<Text>> {
    is_table(table, rows, [:left, :right, :right, :right])
      and rows.size == sizes.size + 1
      and rows[0] == ["Queue", "Line", "Start", "Size"]
      and every index, size in sizes { is_sizes_row(rows[index + 1], pipeline, index, size) }
  }
}

pub spec fn is_sizes_row(cells: [Text], pipeline: Pipeline, index: Int, size: Int) -> Bool {
  queue = pipeline.queues.get(index) else return false
  cells.size == 4
    and cells[0].bytes
      == pipeline.names[queue.producer].bytes + " -> ".bytes + pipeline.names[queue.consumer].bytes
    and cells[1].bytes == signed_decimal(queue.line)
    and cells[2].bytes == signed_decimal(queue.start)
    and cells[3].bytes == signed_decimal(size)
}

// The proofs stop here: nothing is claimed of how the library lines up the cells.
spec fn is_table(table: [u8], rows: [List<Text>], alignments: [Align]) -> Bool {
  unicode.format_table(rows, alignments) returns _
    and unicode.format_table(rows, alignments).bytes == table
}

// The output is right for the chosen pipeline, and then lists the numbers that were chosen.
pub spec fn is_right_with_starts(
  output: [u8],
  draft: Draft,
  chosen: Pipeline,
  together: Stage?,
) -> Bool {
  section = starts_section(draft, chosen)
  end = output.size - section.size
  end >= 0 and is_right(output[..end], chosen, together) and output[end..] == section
}

pub spec fn starts_section(draft: Draft, chosen: Pipeline) -> [u8] {
  if draft.open_starts.is_empty() { return [] }
  "\nChosen starts\n".bytes + start_lines(draft, chosen, chosen.queues.size)
}

// A line for each open start among the first `count` queues.
pub spec fn start_lines(draft: Draft, chosen: Pipeline, count: Int) -> [u8] {
  queue = chosen.queues.get(count - 1) else return []
  earlier = start_lines(draft, chosen, count - 1)
  if not draft.open_starts.has(queue.line) { return earlier }

  earlier + declaration(queue, chosen) + " start ".bytes + signed_decimal(queue.start) + ['\n']
}

pub spec fn declaration(queue: Queue, pipeline: Pipeline) -> [u8] {
  producer = pipeline.names.get(queue.producer) else return []
  consumer = pipeline.names.get(queue.consumer) else return []
  rates = signed_decimal(queue.produces) + " -> ".bytes + signed_decimal(queue.consumes)
  "  line ".bytes
    + signed_decimal(queue.line)
    + ": ".bytes
    + producer.bytes
    + [' ']
    + rates
    + [' ']
    + consumer.bytes
}
