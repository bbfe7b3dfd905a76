# Notes

## Open questions
- **Does a run need room for its output while it still holds its input?** SPEC.md doesn't say. Here a run takes its inputs and then adds its outputs, and runs don't overlap. It only changes the size of a queue from a stage to itself.
- **How small should the queues be?** SPEC.md only asks that they never overfill. We prefer small queues to a short schedule, but don't search for the smallest total, which is NP-hard.
- **What if a pipeline has both faults?** It's reported as mismatched rates, since no number of starting items would mend it.

## Rules that always hold
1. After one full schedule, every queue holds exactly what it started with.
2. No stage runs without enough input.
3. No queue ever holds more than its printed size.
4. Every stage runs at least once, and no more often than the rates call for.
5. Rates are only called mismatched if no numbers of runs could balance them.
6. A loop is only called stalled if the rates balance, and no order of runs could keep it going.
7. A pipeline that has a schedule gets one.
