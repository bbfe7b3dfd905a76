# Notes

## Rules that always hold
1. After one full schedule, every queue holds exactly what it started with.
2. No stage runs without enough input.
3. No queue ever holds more than its printed size.
4. Every stage runs at least once, and no more often than the rates call for.
5. Rates are only called mismatched if no numbers of runs could balance them.
6. A loop is only called stalled if the rates balance, and no order of runs could keep it going, whatever numbers its open starts get within their ranges.
7. A pipeline that has a schedule gets one, unless its runs are too many.
8. Runs are only called too many if the rates balance, and every solution runs some stage 2^63 times or more.
9. A fault is found before anything is printed.
10. The numbers chosen for open starts lie within their ranges and give a schedule. A plain or absent start never changes.
11. In line order, each open start gets the fewest items that allow a schedule, given the earlier choices and any numbers within the later ranges. So no item is spare: one fewer on any open start that's above its LOW stalls the pipeline.
12. `--fill` changes no byte of the input but the open starts' words.
13. `--together` never changes how often a stage runs, or a chosen start.
14. With `--together`, all of that stage's runs are one line of the schedule, if any schedule has them in a row. If none does, the command says so.
15. Within the limit that README.md gives, no order of runs fits one queue in less than its printed size while the others keep theirs. Where the batch is possible, only orders that have it count.
16. Within that limit, each line of the schedule runs its stage as often as its input, its remaining runs and the printed sizes allow.
17. No size is larger than in the first schedule that's rehearsed. That one is printed if it already keeps rules 15 and 16, or if the limit is reached.

## Other rules
- A line ends with LF or CR LF. Another kind of line break within it, such as a CR alone or U+2028, is refused even in a comment, where it could hide a queue.
- The words of a line are separated by spaces or tabs. A stage's name starts with a letter, and has only ASCII letters, digits, `_`, `-` and `.`. Case matters.
- A rate is from 1 to 2^63 - 1, and starting items are from 0 to 2^63 - 1. Input with no queues is refused.
- An open start is one word: `LOW..HIGH`, `LOW..` or `auto`, in lower case. LOW and HIGH are written like any starting items, and LOW may equal HIGH but not exceed it.
- A run takes its inputs and then adds its outputs, and runs don't overlap.
- The sizes' total needn't be the least. They're lowered in line order, so earlier lines are spared first. Small queues are preferred to a short schedule, also around a stage that's run together.
- A stage may feed itself, and two stages may share several queues, which are told apart by their lines.
- Parts of a pipeline that no queue connects are balanced separately, and share one schedule.
- Only one fault is reported. A mistake in the input comes first, then a name after `--together` that the input doesn't have, then mismatched rates, then too many runs, and then a stalled loop.
- Where several loops stall, the report names the one that's met first when no step is skipped. If telling which that is would take long, any true report will do, and nobody waits for another.
- Faults are judged with every open start at its highest. A report quotes an open start as it was written, and a stalled loop that has none gets a last line that suggests `start auto`, even if other lines have open starts.
- A batch lies within one pass of the schedule. Runs at its end and at its start don't count as being in a row.
- The warning about a batch that a loop rules out comes before the output, which is the usual schedule, with exit 0. It quotes the first of the stage's input queues that can't gather enough, and `--fill` never gives it.
- Stages are listed in the order that they're first named, and queues in the order of their lines. The same input always gives the same output.
- There's no limit on a pipeline's size, on the steps that are tried in checking its loops or on a schedule's length. Only runs of one stage in a row are folded into a line. A schedule is printed as it's found, in memory that doesn't grow with it.
- Before anything is printed, even by `--fill`, the loops are checked. A small loop that goes round many times for each turn of a slower one doesn't delay that, but a loop whose own shortest schedule has billions of steps delays it by minutes or more. That doesn't hold up the report of a stall that's reached in a few rounds, in each of which every stage runs as far as it can.
