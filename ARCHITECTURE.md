# A map of the code
README.md says what the command does, and NOTES.md has its rules. This page gives the word that the code uses for each idea, and says where each job is done.

## Terms
| Term | Meaning |
|-|-|
| draft | The pipeline as its input describes it, with any open starts still to be chosen. |
| run | A stage takes its inputs and adds its outputs, once. |
| order | A list of runs. A **schedule** is one that runs every stage, starves none and leaves every queue as it was. |
| step | Some runs of one stage in a row, which make one printed line. A **batch** is a step with all of a stage's runs. |
| level | What a queue holds at some point. Its **peak** is its highest level, which is printed as its size. |
| room | What the scheduler allows each queue to hold for now. |
| loop | Queues that lead from a stage back to it, and pass no stage twice. A variable named `loops` is a pipeline whose queues are all on loops. |
| stall | A loop in which every stage lacks input from the one before it. This is the fault with exit code 4. |
| deadlock | Stages that all wait for one another in the scheduler, for input or for room. More room ends it, unless it's a stall. |
| jam | A point where every stage has finished or lacks input, as at the end of a schedule. Only the proofs need this. |
| rank | A stage's place from upstream, which is highest, to downstream. Two stages share a rank if items can flow from each to the other. |
| cluster | Loops that are joined by sharing queues. A start in one cluster can't make another stall. |
| rehearsal | Going through a schedule without printing it. |
| lap | A stretch of steps, or of rounds, that would come again unchanged, and so can be skipped. A step that isn't skipped is **played**. |
| round | One turn for every stage, in which it runs as far as it can. |

## Modules
These are in src/, in the order that `main` needs them.

| Job | Module | It relies on |
|-|-|-|
| Read the input | `parse` | `draft` and `pipeline` are what it builds. |
| Find any fault | `verdict` | It calls the next two. |
| Solve for the runs | `balance` | `rates` finds a mismatch, along a spanning `forest`. `ratio` and `divisors` do the arithmetic. |
| Look for a stall | `stall_search` | It says when a `rehearsal`, `rounds` and `each_loop` run, and on what budget. They return a `stall`. |
| Choose the open starts | `starts` | `clusters` says which queues to try together. |
| Decide whether a batch is possible | `batch` | |
| Size the queues | `sizing` | It tries each size in a `rehearsal`, which skips `laps`. |
| Order the runs | `schedule` | `room` says what holds a stage up, and every run goes through `progress`. |
| Print the answer | `writer` | `layout` has its text. With `--fill`, `fill` has the text instead. |
| Word a fault or a warning | `report` | |

## Claims and proofs
Start from the claims on `main` and `verdict.judge`. Their terms are the spec functions in `meaning`, `draft`, `printout` and `fill`. A spec function stays apart from the code that it checks, even where it looks like a copy, so that one slip can't change both.

Most files in src/proofs/ have the lemmas of the module with the same name. Four stand alone:
- `loops` shows that a pipeline has a schedule if its loops do.
- `jams` shows that it has one if every stage has finished in every jam.
- `partial` is the unfinished schedule that both of those build.
- `schedules` has what's true of every schedule.

## Tests
`stet test` runs the .tests files, and `stet test --scripts` runs those in test/ too.
- A module's own tests are beside it. main.tests and the files in src/end_to_end/, which each have one topic, run the whole command.
- model.tests is a slow model that shares no code with the program. It stays apart, as does `stall_by_every_step` in stall_search.tests.
- samples.tests draws pipelines, and helpers.tests has the small helpers that several files use.
- test/large.sh runs the built program on large inputs, and test/output.sh runs it with output that can't be written.
