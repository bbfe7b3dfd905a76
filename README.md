# balance

`balance` plans a pipeline whose stages each take and add a fixed number of items, such as four scans in and one map out. It works out how often each stage must run, gives a schedule that can be repeated forever, and says how large each queue has to be. If there's no such schedule, it shows the mismatched rates or the stalled loop that prevents one.

## Getting a schedule
Write a line for each queue, as `PRODUCER ADDS -> TAKES CONSUMER`, and add `start ITEMS` if it doesn't start empty. A `#` begins a comment. In examples/mapping.txt, each run of `lidar` adds one scan, and each run of `mapper` takes four:

    lidar  1 -> 4 mapper         # four scans in, one map out
    mapper 4 -> 1 lidar start 4  # the map steers the next four scans

Build the command with `stet build -o balance`. Then name the file, or give it on standard input:

    $ ./balance examples/mapping.txt
    Stage   Runs
    lidar      4
    mapper     1

    Schedule
      lidar x4
      mapper

    Queue            Line  Start  Size
    lidar -> mapper     1      0     4
    mapper -> lidar     2      4     4

Run the schedule from top to bottom, and repeat it. Each of its lines is a *step*, and `x4` means four runs in a row. A queue's size is the most that it ever holds. There's a larger pipeline in examples/shuttle.txt.

## When there's no schedule
A fault is reported on standard error, and nothing goes to standard output. A loop *stalls* if it starts with too few items:

    $ sed 's/start 4/start 3/' examples/mapping.txt | ./balance
    balance: stalled loop: lidar -> mapper -> lidar
    The rates match, but these queues start with too few items to keep it going:
      line 1: lidar 1 -> 4 mapper
        mapper never runs: it needs 4, and the queue holds 3
      line 2: mapper 4 -> 1 lidar start 3
        lidar can't get past run 3: it needs 1, and the queue holds 0
    Write "start auto" on one of these lines to have the number worked out.

Rates are *mismatched* if no numbers of runs can balance them. The report then quotes the queues that disagree, and no starting items would help.

## Having the starting items worked out
Write an *open start* in place of the number. `start 2..8` allows any number from 2 to 8, `start 2..` allows 2 or more, and `start auto` is the same as `start 0..`. In line order, each open start gets the fewest items that still allow a schedule, so earlier lines are spared first. The numbers are listed after the usual answer:

    $ sed 's/start 4/start auto/' examples/mapping.txt | ./balance | tail -n 2
    Chosen starts
      line 2: mapper 4 -> 1 lidar start 4

With `--fill`, the command prints the input itself instead, with those numbers written in. It writes no file, so to keep them, run `./balance --fill draft.txt > pipeline.txt`.

## Running one stage as a batch
With `--together STAGE`, all of that stage's runs come in a row, as one step. The queues beside it or around it may have to grow.

    $ printf 'camera 1 -> 1 detect\ndetect 1 -> 3 fusion\n' | ./balance --together detect | tail -n 8
    Schedule
      camera x3
      detect x3
      fusion

    Queue             Line  Start  Size
    camera -> detect     1      0     3
    detect -> fusion     2      0     3

If a loop has too few items for the batch, the command warns on standard error, prints the usual schedule and still exits with 0. To get the batch, give that loop more starting items. `start auto` only gets enough for some schedule, so write a number or a higher range, such as `start 3..`.

## What's proved, and what's only tested
The proofs cover every pipeline, from the point where the command line and the input have been read. A rule marked *(checked)* relies on a check that's made on every call, so a bug there would stop the program with exit code 101 and not give a wrong answer. That could happen partway through the output, so only use a schedule that came with exit code 0.

| Topic | What's proved | What's only tested |
|-|-|-|
| Runs | They balance every queue. Each stage runs at least once, and no solution runs any stage less often. | |
| Steps | No stage runs without enough input. The steps run each stage as often as was printed, and leave every queue with what it started with *(checked)*. | Each step runs its stage as often as the sizes allow, within the limit below. |
| Sizes | No queue ever holds more than its size, and each one reaches it. | No size can be lowered by itself, within the limit below. |
| Open starts | Each gets a number in its range, and no other start changes. The numbers give a schedule *(checked)*, and any others that do have more items on the first line where they differ. | They give the same steps and sizes as their numbers written in. |
| `--fill` | It prints those numbers in place of the open starts, and every other byte as it was. | The open starts are found at the right places in the text. |
| `--together` | It changes no number of runs and no chosen start. The stage has just one step *(checked)*, unless no schedule has its runs in a row, and then a message is sent to standard error. | A warning only comes if the batch is impossible, and its numbers and advice are right. |
| Faults | Exit code 3 only comes if no runs balance the rates *(checked)*. Code 4 only comes if they balance and no starts within the ranges give a schedule *(checked)*, and 5 if every solution has too many runs. A name after `--together` that the pipeline lacks always gets 2. Each of these sends a message and prints no answer, so none comes once printing has begun. | A report's words and numbers are right, and its queues show the fault by themselves. A stall that a few runs reach is reported promptly. |
| Input and output | Without `--fill`, an answer has the runs, the steps, the sizes and any chosen starts, and nothing else. After a failed write, nothing more is printed, and the exit code is 101 or 141. It's only 141 if the reader left. | The command line and the input are read correctly, and the columns line up. A full disk is noticed, and output that's cut short is the start of the whole. |

It's only tested that the command always reaches an answer, with no failed check and no overflow. The proofs don't say how long that takes, or that a message on standard error arrives, and they assume the claims of Stet's own libraries. The tests compare the whole command with a slow model on generated pipelines of up to 20 stages, and run it on 200,000 stages and on a schedule of 25 million steps.

## The fine print
NOTES.md has the exact rules, and ARCHITECTURE.md is a map of the code.

### Exit codes
| Code | Meaning |
|-|-|
| 0 | The schedule, or with `--fill` the input, was printed. A warning may say that a batch wasn't possible. |
| 2 | The command line or the input is wrong, the file can't be read, or the input lacks the stage that `--together` names. |
| 3 | The rates are mismatched. |
| 4 | The rates match, but a loop stalls, whatever numbers the open starts get within their ranges. |
| 5 | The rates match, but a stage would run 2^63 times or more in one schedule. |
| 101 | The output couldn't be written, or one of the program's own checks failed. |
| 102 | Memory ran out. |
| 141 | The reader of the output left early, as `head` does. Nothing is reported. |

### The limit on making sizes small
No order of runs fits one queue in less than its printed size while the others keep theirs. The total needn't be the least, since a smaller queue in one place can need a larger one in another.

To get there, the command rehearses a first schedule, and then another for each queue that might be smaller. **The limit is 1,000,000 steps in all.** With more than 50 queues, it's 50,000,000 divided by their number. Steps that only repeat earlier ones are mostly skipped, and don't count, but any that the better schedule adds to the first do. That covers every pipeline of up to 20 queues and 10,000 runs in all, and many with billions.

Past the limit, the first schedule is printed. It's just as safe, but a size may be larger than it needs to be, and a step may stop short.

### What's slow
There's no limit on a pipeline's size, on a schedule's length or on the steps that are tried in checking its loops. Large numbers alone cost little. A small loop that goes round a billion times for each turn of a slower one is answered at once, though a stall there can take two or three seconds to report. These shapes are slow:
- **A long schedule** is printed in full, as it's found, in memory that doesn't grow with it. The runs come first, so you can see that and stop it. The steps begin within about a second.
- **Loops whose own schedule is long** are played through before anything is printed, even by `--fill`, at about ten million steps a second. `a 1000000000039 -> 1000000000061 b` with a barely stocked queue back takes hours. So can a tangle with too many loops to try one by one, if its steps don't repeat either. An open start on such a loop can multiply the wait by 10 or more.
- **Many open starts on loops that share queues** cost their number times the size of those loops. A loop of 1,000 queues that are all `auto` takes half a second, and one of 10,000 takes a minute.
- **Rates that keep multiplying** cost the square of the chain's length. 20,000 queues take 0.5 GB at `1000 -> 1001`, and 3 GB at the largest rates, before exit 5.
- **A long chain where each stage has a bypass that has to grow** costs the square too. 100,000 stages take 40 s.
- **`--together` on a long loop where each stage has a bypass** can cost the square of that loop's length before anything is printed. 30,000 stages take 15 s, where a plain loop of a million takes 4 s.
