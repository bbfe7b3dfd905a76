# Notes

## Rules that always hold
1. A pipeline that has a schedule gets one, unless its runs are too many. It runs every stage at least once, and no more often than the rates call for.
2. No stage runs without enough input, no queue ever holds more than its printed size, and after one full schedule every queue holds exactly what it started with.
3. A fault is found before anything is printed, and is true. Rates are only called mismatched if no numbers of runs could balance them. Otherwise, runs are only called too many if every solution runs some stage 2^63 times or more, and a loop is only called stalled if no order of runs could keep it going, whatever numbers its open starts get within their ranges.
4. In line order, each open start gets the fewest items in its range that allow a schedule, given the earlier choices and any numbers within the later ranges. No other start changes.
5. `--fill` changes no byte of the input but the open starts' words.
6. With `--together`, all of that stage's runs are one step, if any schedule has them in a row. If none does, the command says so. Either way, the runs and the chosen starts are the same as without it.
7. Within the limit that README.md gives, no order of runs fits one queue in less than its printed size while the others keep theirs, and each step runs its stage as often as its input, its remaining runs and the printed sizes allow. Where the batch is possible, only orders that have it count. No size is larger than in the first schedule that's rehearsed.

## Other rules
### Input
- A line ends with LF or CR LF. Another kind of line break within it, such as a CR alone or U+2028, is refused even in a comment, where it could hide a queue. Input with no queues is refused too.
- The words of a line are separated by spaces or tabs. A stage's name starts with a letter, and has only ASCII letters, digits, `_`, `-` and `.`. Case matters, also after `--together`, and a stage may be named `auto`.
- A rate is from 1 to 2^63 - 1, and starting items are from 0 to 2^63 - 1.
- An open start is one word: `LOW..HIGH`, `LOW..` or `auto`, in lower case. LOW and HIGH are written like any starting items, and LOW may equal HIGH but not exceed it.
- A stage may feed itself, and two stages may share several queues, which are told apart by their lines.
- `--together` is refused if it's given twice, or with no name. With `--fill`, its name is checked, and it has no other effect. `--fill` may be given twice.

### The answer
- A run takes its inputs and then adds its outputs, and runs don't overlap.
- Parts of a pipeline that no queue connects are balanced separately, and share one schedule.
- Stages are listed in the order that they're first named, and queues in the order of their lines. Only runs of one stage in a row are folded into a step. The same input always gives the same output.
- Small queues are preferred to a short schedule, also around a batch. Sizes are lowered in line order, so earlier lines are spared first, and a size may pass 2^63. A first schedule that wastes nothing is printed as it is.
- Where only one route joins any two stages, whichever way the queues point, no schedule could use a smaller size. With a batch, only schedules that have it count.
- A batch lies within one pass of the schedule. Runs at its end and at its start don't count as being in a row.
- The warning about a batch comes before the output, and quotes the first of the stage's input queues that can't gather enough. It ends with advice to raise a LOW just when some numbers within the ranges would allow the batch.

### Faults
- Only one fault is reported. A mistake in the input comes first, then a name after `--together` that the input doesn't have, then mismatched rates, then too many runs, and then a stalled loop. `--fill` reports the same one.
- A stall's counts are taken with every open start at its highest. A report quotes an open start as it was written, and a stalled loop that has none gets a last line that suggests `start auto`, even if other lines have open starts.
- Where several loops stall, the report names the one that's met first when no step is skipped. If telling which that is would take long, any true report will do, and nobody waits for another.
- A stall that's reached in a few rounds, in each of which every stage runs as far as it can, is reported promptly, even beside a loop that would take hours to check.
