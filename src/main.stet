import cli
import io
import ./batch
import ./draft { Draft, highest_decides }
import ./fill
import ./meaning { can_run_together, has_schedule, needs_too_many_runs, rates_match }
import ./parse
import ./pipeline { Pipeline, Stage }
import ./printout
import ./report
import ./starts
import ./verdict { Runnable }
import ./writer

// Finds how often each stage of a pipeline must run, a repeating schedule, and each queue's size.
//
// FILE, or else standard input, has a line for each queue:
//
//   lidar 1 -> 4 mapper           a run of lidar adds 1 item, and a run of mapper takes 4
//   mapper 4 -> 1 lidar start 4   this queue starts with 4 items
//
// To have the starting items worked out, write an open start in place of the number:
//
//   start 2..8   any number from 2 to 8
//   start 2..    2 or more, up to 2^63 - 1
//   start auto   the same as 0..
//
// In line order, each open start gets the fewest items that still allow a schedule, so earlier
// lines are spared first. The numbers are listed last, under "Chosen starts". A stall is only
// reported if the pipeline stalls with every open start at its highest.
//
// With --together, all of one stage's runs come in a row, as one line of the schedule. The queues
// beside it may grow, but the runs and the chosen starts stay the same. If a loop has too few
// items for that, a warning says so, and the usual schedule is printed.
data Options {
  file: cli.FileOrDash?,
  fill: List<Bool>,  // print the input itself, with each open start replaced by its number
  together: Text?,   // put all of this stage's runs in a row
}

Options is cli.Cli { file as "FILE", together as "--together STAGE" }

// Only a list may be repeated, and --fill is one so that it can be.
fn Options.is_filling(self) -> Bool { not @fill.is_empty() }

table Exit      | code: u8 {
  done          | 0
  bad_input     | 2
  mismatched    | 3
  stalled       | 4
  too_many_runs | 5
  output_lost   | 101
  reader_left   | 141  // as a shell reports a program that a closed pipe ended
}

fn complain(exit: Exit, message: Str) -> u8 {
  io.print_error("balance: {message}")
  exit.code
}

fn read_input(file: cli.FileOrDash?) -> List<u8> { io.reader_or_stdin(file?.path()).read_all() }

// Returns the stage if its runs can come in a row. If they can't, the pipeline still has a schedule
// and has to get one, so this only warns.
fn grant_batch(draft: Draft, runnable: Runnable, requested: Stage?) -> Stage? {
  stage = try requested
  found = batch.shortfall(runnable.balanced, stage) else return stage
  can_raise = batch.open_starts_could_help(draft, runnable.balanced, stage)
  io.print_error("balance: {report.no_batch(draft, found, can_raise)}")
  none
}

// The exit code tells the truth about the pipeline, and standard output has the answer or nothing.
// The numbers are README.md's, so that a slip in the table above can't change them.
spec fn is_answer(options: Options, input: [u8], draft: Draft, code: u8) -> Bool {
  pipeline = draft.highest
  is_name_unknown = options.together is some(name) and not pipeline.names.has(name)
  (code == 2) == is_name_unknown and match code {
    0 => io.printed() is some(output) and any chosen: Pipeline {
      draft.is_best_choice(chosen)
        and if options.is_filling() {
          output == fill.with_numbers(input, draft, chosen)
        } else {
          is_plan(output, options, draft, chosen)
        }
    }
    2 => printed_nothing()
    3 => printed_nothing() and not rates_match(pipeline)
    4 => printed_nothing() and rates_match(pipeline) and not draft.can_be_scheduled()
    5 => printed_nothing() and rates_match(pipeline) and needs_too_many_runs(pipeline)
    101 => has_schedule(pipeline) and io.write_stdout failed _
    141 => has_schedule(pipeline) and io.write_stdout failed io.Error { reason: :closed, .. }
    else => false
  }
}

// The named stage's runs are one line. They're only spread out, with a warning, if no schedule has
// them in a row.
spec fn is_plan(output: [u8], options: Options, draft: Draft, chosen: Pipeline) -> Bool {
  match options.together {
    none => printout.is_right_with_starts(output, draft, chosen, none)
    some(name) => chosen.names.find(name) is some(stage)
      and (printout.is_right_with_starts(output, draft, chosen, stage)
        or (printout.is_right_with_starts(output, draft, chosen, none)
          and not can_run_together(chosen, stage)
          and io.print_error called))
  }
}

spec fn printed_nothing() -> Bool { io.printed() is some(output) and output.is_empty() }

fn main() -> u8 {
  // Unless the command line is refused or asks for help, the input is answered or refused.
  claim (cli.read failed _ and cli.report returned result and read_input never called)
    or (result == 2 and printed_nothing() and (read_input failed _ or parse.draft_from failed _))
    or any cli.read<Options>(_) returned options {
      any parse.draft_from(input) returned draft { is_answer(options, input, draft, result) }
    }

  claim before read_input(file) {
    any cli.read<Options>(_) returned options { file == options.file }
  }

  // Nothing more is written once a write has failed, so the output never has a hole in it.
  claim before io.write_stdout(_) { not io.write_stdout failed _ }

  // Only a reader that left is met with silence.
  claim if cli.report never called and result != 0 and result != 141 { io.print_error called }
  claim parse.draft_from.calls.size <= 1
  claim before parse.draft_from(text) {
    any read_input(_) returned input { text == input }
  }

  claim never uses files except [read_input]
  claim never uses programs

  options = cli.read<Options>("balance", reject_repeats: true) catch e { return cli.report(e) }
  input = read_input(options.file) catch e { return complain(:bad_input, "{e}") }
  draft = parse.draft_from(input) catch e { return complain(:bad_input, e.message()) }
  requested: Stage? = if options.together is some(name) {
    draft.highest.names.find(name) else return complain(:bad_input, report.unknown_stage(name))
  } else {
    none
  }

  proof highest_decides(draft)
  runnable = match verdict.judge(draft.highest) {
    :runnable(found) => starts.choose(draft, found)
    :mismatched(found) => return complain(:mismatched, report.mismatch(draft, found))
    :stalled(found) => return complain(:stalled, report.stalled_loop(draft, found))
    :too_many_runs => return complain(:too_many_runs, report.too_many_runs)
  }

  {
    if options.is_filling() {
      io.write_stdout(fill.filled(input, draft, runnable.balanced.pipeline))
    } else {
      granted = grant_batch(draft, runnable, requested)
      writer.write_answer(draft, runnable, granted)
    }
  } catch e {
    if e.reason is :closed { return Exit.reader_left.code }
    return complain(:output_lost, "the output is incomplete: {e}")
  }

  Exit.done.code
}
