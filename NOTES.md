# Notes

## Open questions
- **Does a run need room for its output while it still holds its input?** SPEC.md doesn't say. Here a run takes its inputs and then adds its outputs, and runs don't overlap. It only changes the size of a queue from a stage to itself.
- **How small should the queues be?** SPEC.md only asks that they never overfill. We prefer small queues to a short schedule, but don't search for the smallest total, which is NP-hard.
- **Should a very long schedule be refused?** SPEC.md gives no limit, so it is printed in full, even if that would take years. The numbers of runs come first, so the user can see that and stop it, unless it's a loop's own schedule that is long. Then nothing is printed until the loop has been tried: `a 1000000000039 -> 1000000000061 b` with a queue back to `a` is silent for hours. A limit on steps would end that, but would need a new exit code for "don't know".
- **How large can a pipeline be?** SPEC.md gives no size, so none is refused. Thousands of stages are quick, but two shapes cost the square of their size. Rates that keep multiplying need exact fractions to tell a mismatch from too many runs: a chain of 20,000 queues takes 0.5 GB at `1000 -> 1001`, and 3 GB at the largest rates. It could be refused at once, without saying which fault it has. And a chain of 100,000 stages, each with a bypass that has to grow, takes 40 s.
- **What if a pipeline has both faults?** It's reported as mismatched rates, since no number of starting items would mend it.

## Rules that always hold
1. After one full schedule, every queue holds exactly what it started with.
2. No stage runs without enough input.
3. No queue ever holds more than its printed size.
4. Every stage runs at least once, and no more often than the rates call for.
5. Rates are only called mismatched if no numbers of runs could balance them.
6. A loop is only called stalled if the rates balance, and no order of runs could keep it going.
7. A pipeline that has a schedule gets one, unless its runs are too many.
8. Runs are only called too many if the rates balance, and every solution runs some stage 2^63 times or more.
9. A fault is found before anything is printed.

## Other rules
- A line ends with LF or CR LF. Another kind of line break within it, such as a CR alone or U+2028, is refused even in a comment, where it could hide a queue.
- The words of a line are separated by spaces or tabs. A stage's name starts with a letter, and has only ASCII letters, digits, `_`, `-` and `.`. Case matters.
- A rate is from 1 to 2^63 - 1, and starting items are from 0 to 2^63 - 1. Input with no queues is refused.
- A stage may feed itself, and two stages may share several queues, which are told apart by their lines.
- Parts of a pipeline that no queue connects are balanced separately, and share one schedule.
- Only one fault is reported. A mistake in the input comes first, then mismatched rates, then too many runs, and then a stalled loop.
- Stages are listed in the order that they're first named, and queues in the order of their lines. The same input always gives the same output.
- A schedule has no limit on its length, and only runs of one stage in a row are folded into a line. It's printed as it's found, in memory that doesn't grow with it.
- Before anything is printed, each loop is played through its own shortest schedule. So a loop that takes billions of steps delays the answer by minutes or more. It doesn't hold up the report of a stall that's reached in a few rounds, in each of which every stage runs as far as it can.
