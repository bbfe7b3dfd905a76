# balance

A command that works out how often each stage of a fixed-rate pipeline must run, builds a repeating schedule, and sizes the queues. It can work out the starting items too, and run one stage as a batch. If there's no schedule, it shows the mismatched rates or the stalled loop that prevents one.

Build it with `stet build -o balance`. Then run `./balance FILE`, or give it the pipeline on standard input.

## Describing a pipeline
Write a line for each queue: `PRODUCER ADDS -> TAKES CONSUMER`, and then `start ITEMS` if it doesn't start empty. `#` begins a comment. In examples/mapping.txt, each run of `lidar` adds one scan, and each run of `mapper` takes four:

    lidar  1 -> 4 mapper         # four scans in, one map out
    mapper 4 -> 1 lidar start 4  # the map steers the next four scans

`./balance examples/mapping.txt` prints:

    Stage   Runs
    lidar      4
    mapper     1

    Schedule
      lidar x4
      mapper

    Queue            Line  Start  Size
    lidar -> mapper     1      0     4
    mapper -> lidar     2      4     4

Run the schedule from top to bottom, and repeat it. `x4` means four runs in a row. A queue's size is the most that it ever holds. examples/shuttle.txt is a larger pipeline.

## How small the sizes are, and how long the lines
No order of runs fits one queue in less than its printed size while the others keep theirs. With a batch (see `--together`), only orders that have it count. The total needn't be the least, since a smaller queue in one place can need a larger one in another. Each line runs its stage as often as its input, its remaining runs and the printed sizes allow.

To get there, the command rehearses a first schedule, and then another for each queue that might be smaller. **The limit is 1,000,000 steps in all,** where a step is one line of a schedule. With more than 50 queues, it's 50,000,000 divided by their number. Steps that only repeat earlier ones are mostly skipped, and don't count, but any that the better schedule adds to the first do. That covers every pipeline of up to 20 queues and 10,000 runs in all, and many with billions.

Past the limit, the first schedule is printed. It's just as safe, but a size may be larger than it needs to be, and a line may stop short.

## Having the starting items worked out
Mark each queue that may hold starting items with an *open start*, which is one word in place of the number:

| Write | To allow |
|-|-|
| `start LOW..HIGH` | any number from LOW to HIGH, both included, as in `2..8` or `3..3` |
| `start LOW..` | LOW or more, up to 2^63 - 1 |
| `start auto` | the same as `0..` |

Anything else, such as `..8` or `5..3`, is refused. A stage may still be named `auto`.

The open starts are taken in line order. Each gets the fewest items in its range that still allow a schedule, given the numbers already chosen and any numbers in the later ranges. So earlier lines are spared first, and a queue that's on no loop gets its LOW. The total needn't be the smallest. A plain or absent start never changes.

The command prints what it would with those numbers written in, and then lists them:

    $ sed 's/start 4/start auto/' examples/mapping.txt | ./balance | tail -n 3

    Chosen starts
      line 2: mapper 4 -> 1 lidar start 4

With `--fill`, it prints the input itself instead, with each open start's word replaced by its number. Every other byte stays, and faults are reported as usual. No file is written, so to keep the numbers, send them to a new one: `./balance --fill draft.txt > pipeline.txt`.

## Running one stage's runs back to back
With `--together STAGE`, all of that stage's runs come in a row, as one line of the schedule:

    $ printf 'camera 1 -> 1 detect\ndetect 1 -> 3 fusion\n' | ./balance --together detect | tail -n 8
    Schedule
      camera x3
      detect x3
      fusion

    Queue             Line  Start  Size
    camera -> detect     1      0     3
    detect -> fusion     2      0     3

The sizes are those of this schedule, so the queues beside the stage may grow, even past 2^63, and so may those that bypass it. For the other stages, small queues are still preferred to a short schedule. The option never changes how often a stage runs, or a chosen start.

STAGE is a name from the input, and case matters. Any other name is refused with exit 2, after a mistake in the input and before any other fault. So is the option if it's given twice, or with no name. With `--fill`, the name is checked, and the option has no other effect.

**A loop may have too few items for the batch,** since the stage then needs its own output before it can finish. That isn't a fault. The command prints what it would without the option and exits with 0, after a warning on standard error:

    $ printf 'detect 1 -> 1 track\ntrack 1 -> 3 fusion\ntrack 1 -> 1 detect start 1\n' > loop.txt
    $ ./balance --together detect loop.txt > plan.txt
    balance: warning: detect can't make all its runs in a row, so this is the usual schedule
    Its loop starts with too few items for one batch:
      line 3: track 1 -> 1 detect start 1
        the batch needs 3, and the queue can gather 1 before detect runs

To get the batch, give the loop more starting items. `start auto` only gets enough for some schedule, so here you'd write `start 3` or `start 3..`. The warning ends with advice to raise a LOW exactly when some numbers within the open starts' ranges would allow the batch. The LOW to raise needn't be on the quoted line, and there may be several.

## Faults
A fault goes to standard error, and nothing goes to standard output.

    $ sed 's/start 4/start 3/' examples/mapping.txt | ./balance
    balance: stalled loop: lidar -> mapper -> lidar
    The rates match, but these queues start with too few items to keep it going:
      line 1: lidar 1 -> 4 mapper
        mapper never runs: it needs 4, and the queue holds 3
      line 2: mapper 4 -> 1 lidar start 3
        lidar can't get past run 3: it needs 1, and the queue holds 0
    Write "start auto" on one of these lines to have the number worked out.

    $ sed 's/mapper 4/mapper 3/' examples/mapping.txt | ./balance
    balance: mismatched rates between mapper and lidar
    This queue needs 1 run of mapper for every 3 of lidar:
      line 2: mapper 3 -> 1 lidar start 4
    But this one needs 1 run of mapper for every 4 of lidar:
      line 1: lidar 1 -> 4 mapper

An open start never mends mismatched rates or too many runs. A report quotes it as you wrote it, and a stall's counts are taken with every open start at its highest. Only a stalled loop with no open start gets the last line about `start auto`.

| Exit code | Meaning |
|-|-|
| 0 | The schedule, or with `--fill` the input, was printed. A warning may say that a batch wasn't possible. |
| 2 | The command line or the input is wrong, the file can't be read, or the input lacks the stage that `--together` names. |
| 3 | The rates are mismatched. No starting items would help. |
| 4 | A loop stalls, even with every open start at its highest. The rates match, and it needs more starting items. |
| 5 | The rates match, but a stage would run 2^63 times or more in one schedule. |
| 101 | The output couldn't be written, or one of the program's own checks failed. |
| 102 | Memory ran out. |
| 141 | The reader of the output left early, as `head` does. Nothing is reported. |

## What's slow
There's no limit on a pipeline's size, on a schedule's length or on the steps that are tried in checking its loops. Large numbers alone cost little: `a 1 -> 1000000000000 b` with an `auto` queue back is answered at once, and so are 1,000 stages in 100 small loops that each have an open start, and a batch of 10^12 runs in the middle of a three-stage chain. So is a small loop that goes round a billion times for each turn of a slower one, with or without open starts, though a stall there can take two or three seconds to report. These shapes are slow:
- **A long schedule** is printed in full, as it's found. The runs come first, so you can see that and stop it. The steps begin within about a second.
- **Loops whose own schedule is long** are played through before anything is printed, even by `--fill`, at about ten million steps a second. `a 1000000000039 -> 1000000000061 b` with a barely stocked queue back takes hours. So can a tangle with too many loops to try one by one, if its steps don't repeat either. An open start on such a loop can multiply the wait by 10 or more, since each number that's tried plays it again.
- **Many open starts on loops that share queues** cost their number times the size of those loops. A ring of 1,000 queues that are all `auto` takes half a second, and one of 10,000 takes a minute.
- **Rates that keep multiplying** cost the square of the chain's length. 20,000 queues take 0.5 GB at `1000 -> 1001`, and 3 GB at the largest rates, before exit 5.
- **A long chain where each stage has a bypass that has to grow** costs the square too. 100,000 stages take 40 s.
- **`--together` on a long loop where each stage has a bypass** can cost the square of that loop's length before anything is printed. 30,000 stages took 15 s. A plain ring of a million takes 4 s.

## What's proved
These rules hold for every pipeline. They start from the command line and the input as they were read, since reading them is only tested. A rule marked *(checked)* relies on a check that's made on every call, so a bug there would stop the program with 101 and not give a wrong answer.

When the command answers a pipeline with exit code 0:
- Each open start got a number within its range, and nothing else was changed.
- Those numbers give a schedule *(checked)*.
- Any other numbers in the ranges that give a schedule have more items on the first line where they differ. So no item is spare: one fewer on any open start that's above its LOW leaves no schedule.

With `--fill`, it has printed the input with those numbers in place of the open starts, and every other byte as it was. Finding where the open starts are in the text is only tested.

Without `--fill`, it has printed the runs, the steps, the sizes and any chosen starts, and nothing else. With the chosen starts:
- The numbers of runs balance every queue. Each is at least 1, and no solution runs any stage less often.
- Following the printed steps runs each stage that often, and leaves every queue with exactly what it started with *(checked)*.
- No stage runs without enough input.
- No queue holds more than its printed size, after any single run, and each one does reach its size. That no size can be lowered, and that no line stops short, are only tested.
- `--together` changes no stage's number of runs, and no chosen start.
- With `--together`, the named stage has just one line of the schedule *(checked)*. The only exception is where no schedule has its runs in a row, and then a message is sent to standard error.

A fault sends a message to standard error and nothing to standard output. Its exit code is true of the pipeline:
- 2: it has no stage of the name that `--together` gives. Such a name never gets another code.
- 3: no numbers of runs, however large, balance the rates *(checked)*.
- 4: the rates balance, but there's no schedule, whatever numbers the open starts get within their ranges *(checked)*.
- 5: the rates balance, but every solution runs some stage 2^63 times or more.

Printing only begins for a pipeline that has a schedule *(checked)*, so no fault is reported after that. That the printing then gets to the end, with any batch, is only tested. If a write fails, nothing more goes to standard output, and the exit code is 101 or 141. It's only 141 if the reader left.

The claims on `main` and `judge` state these rules, in the terms of src/meaning.stet, src/draft.stet, src/printout.stet and src/fill.stet.

### Where the proofs stop
- They don't say that the command always reaches an answer, how long it takes, or what's in output that was cut short.
- They don't say what's in a message on standard error, or that it arrives. If standard error can't be written, the warning about a batch is lost, and the exit code is still 0.
- They cover the text of each step and of each cell in the two tables. A library lines the cells up, and that's only tested.
- They assume the claims of Stet's own libraries.

## What's checked on every call
The proofs rely on these checks. One that failed would be a bug, and would stop the program with 101.
- The two routes of a reported mismatch join up, and disagree.
- The graph library put the loops in order from upstream to downstream.
- The numbers chosen for the open starts give a schedule. The whole pipeline is judged again with them.
- Steps that are skipped could really have been made.
- Each stage of a loop that's called stalled lacks input from the one before it.
- Each step runs a stage, a batch's step has all of its stage's runs, and the schedule ends only when every stage has had its runs.

The last three could fail after printing has begun, so only use a schedule that came with exit code 0.

## What's only tested
- Reading the command line, and reading the input with no queue or range lost or changed.
- The wording and numbers of a fault's report.
- That open starts give the very same steps and sizes as their numbers written in.
- That a batch which isn't warned about can always be scheduled, so that no check fails. That a warning only comes where the batch is impossible, with the right numbers, and is followed by the usual output.
- That the warning advises raising a LOW just when some numbers in the ranges allow the batch.
- That `--together` is refused if it's repeated or has no name.
- That the queues named in a fault's report show that fault by themselves.
- That the program always reaches an answer: no check fails, no sum overflows, and the choice of steps comes to an end.
- That a stall which a few runs reach is reported promptly, even beside a loop with a very long schedule.
- That a small, fast loop doesn't delay an answer, and that skipping steps gives the same sizes and the same stalled loop as playing them. NOTES.md has the one exception.
- That a pipeline with both too many runs and a stalled loop exits with 5.
- That within the limit, no size can be lowered by itself and no line stops short, and that no size is larger than in the first schedule. Where only one route joins any two stages, whichever way the queues point, no schedule could use a smaller one, or with `--together`, none that has the batch.
- That a full disk or a closed pipe is noticed, and that output which is cut short is the start of the whole.

The tests compare the whole command with a slow model on generated pipelines of up to 20 stages, with and without open starts and `--together`, and on loops that go round up to 10^15 times. They start schedules whose runs and rates reach 2^63 - 1. They also run it on 200,000 stages, on 10,000 loops with open starts and on a schedule of 25 million steps.
