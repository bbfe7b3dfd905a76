# balance

A command that works out how often each stage of a fixed-rate pipeline must run, builds a repeating schedule, and sizes the queues. If there's no schedule, it shows the mismatched rates or the stalled loop that prevents one.

Build it with `stet build -o balance`. Then run `./balance FILE`, or give it the pipeline on standard input.

## Describing a pipeline
Write a line for each queue: `PRODUCER ADDS -> TAKES CONSUMER`, and then `start ITEMS` if it doesn't start empty. `#` begins a comment. In examples/mapping.txt, each run of `lidar` adds one scan, and each run of `mapper` takes four:

    lidar  1 -> 4 mapper         # four scans in, one map out
    mapper 4 -> 1 lidar start 4  # the map steers the next four scans

`./balance examples/mapping.txt` prints:

    Stage   Runs
    lidar      4
    mapper     1

    Schedule
      lidar x4
      mapper

    Queue            Line  Start  Size
    lidar -> mapper     1      0     4
    mapper -> lidar     2      4     4

Run the schedule from top to bottom, and repeat it. `x4` means four runs in a row. A queue's size is the most that it ever holds. examples/shuttle.txt is a larger pipeline.

## Faults
A fault goes to standard error, and nothing goes to standard output.

    $ sed 's/start 4/start 3/' examples/mapping.txt | ./balance
    balance: stalled loop: lidar -> mapper -> lidar
    The rates match, but these queues start with too few items to keep it going:
      line 1: lidar 1 -> 4 mapper
        mapper never runs: it needs 4, and the queue holds 3
      line 2: mapper 4 -> 1 lidar start 3
        lidar can't get past run 3: it needs 1, and the queue holds 0

    $ sed 's/mapper 4/mapper 3/' examples/mapping.txt | ./balance
    balance: mismatched rates between mapper and lidar
    This queue needs 1 run of mapper for every 3 of lidar:
      line 2: mapper 3 -> 1 lidar start 4
    But this one needs 1 run of mapper for every 4 of lidar:
      line 1: lidar 1 -> 4 mapper

| Exit code | Meaning |
|-|-|
| 0 | The schedule was printed. |
| 2 | The command line or the input is wrong, or the file can't be read. |
| 3 | The rates are mismatched. No starting items would help. |
| 4 | A loop stalls. The rates match, and it needs more starting items. |
| 5 | The rates match, but a stage would run 2^63 times or more in one schedule. |
| 101 | The output couldn't be written, or one of the program's own checks failed. |

## What's proved
For every pipeline, as it stands once it has been read:
- No stage of a schedule runs without enough input, and no queue holds more than its size, after any single run.

The next four are checked on every call, and it's proved that passing the check means what's said here. A failed check would be a bug, and stops the program with 101.
- The numbers of runs balance every queue. Each is at least 1, and no solution runs any stage less often.
- When a schedule ends, each stage has had its runs, and every queue holds exactly what it started with.
- Rates are only called mismatched if no numbers of runs, however large, balance them.
- A loop is only called stalled if the rates balance, and no order of runs could take its stages further than the report says.

## What's only tested
- Reading the input, and putting the results into text.
- That the queues named in a fault's report show that fault by themselves.
- That the program always reaches an answer: a pipeline with a schedule gets one, a faulty one gets its fault, and exit code 5 is only used when the runs don't fit.
- That each queue really reaches its size. Where only one route joins any two stages, whichever way the queues point, no schedule could use a smaller one.

The tests compare the whole command with a slow model on generated pipelines, and run it on 200,000 stages and on a schedule of two million steps.
