# Reviews

## 2027-01-07, at 767a577
**No bug found.** Some known gaps could hurt a user, and are listed below for the owner.

### What was tried
- 40,000 small random pipelines against a separate model, with and without open starts, `--fill` and `--together`. Runs, steps, sizes, chosen starts, exit codes and the warning's numbers all agreed. Without `--together`, the output was exactly that of 8498466, and two long runs took the same time.
- About 35,000 more with `--together`: numbers up to 2^63 - 1, up to 150 stages, and three-stage chains with a huge batch in the middle. None panicked or went silent partway through a schedule, and each chain took at most five steps.
- Thirteen shapes of up to 16,000 stages or more, such as fans, ladders, grids and a shared clock.
- Odd command lines, names, numbers, line ends and encodings. A file cut short, doubled or reached through a link, the output piped back in, and closed or full streams.

### For the owner to decide
In these inputs, ` / ` separates lines.

1. **`--fill` can be far slower than the check of the filled-in file,** which is what the last ticket allows. `a 1 -> 1 b / b 1 -> 1 a start 1 / b 1 -> 10000000 c / c 10000000 -> 1 a start auto` takes 58 s, and the file that it prints is checked in 2.6 s. README.md warns of this.
2. **An impossible batch exits with 0.** With `--together detect`, `detect 1 -> 1 track / track 1 -> 3 fusion / track 1 -> 1 detect start 1` spreads `detect` over three lines. Only standard error says so, and a script that reads the exit code will take it for a batch. `start auto` on line 3 does the same. This is the open question in NOTES.md.
3. **That warning can give advice that doesn't help.** Add `cam 1 -> 1 detect start auto` to the input above, and it ends with "--together never raises an open start. To get more items, raise its LOW." The only open start is on no loop, and `start 1000..` there gives the same warning. It's line 3, which the warning does quote, that needs more.
4. **A stall can take minutes to report.** `a 1 -> 1 b / b 1 -> 1 a start 1 / a 1 -> 1000000000 c / c 1000000000 -> 1 a start 999999999` is one item short on line 4. It had printed nothing when it was stopped after 150 s. README.md lists the shape as slow.
5. **A queue can be far larger than it needs to be,** where two routes join the same stages. With `--together detect`, `left 1 -> 1 detect / right 2 -> 2 log / imu 180 -> 3 log / left 1 -> 1 log / right 1 -> 1 detect / imu 60 -> 1 detect start 61` gives line 4 a size of 60. It only needs 1, with the same batch and every other size as printed: run `imu`, then `left`, `right` and `log` in turn 60 times, then `detect x60`. About 1 in 1,000 random pipelines with rates near 60 had a queue ten times too large, with the option or without. NOTES.md says that sizes needn't be the least.
6. **`--together` can cost the square of a pipeline that has no loop.** Take a chain `s0` to `s100000` at `1 -> 1`, then `s100000 1 -> 12 sink`, and `clk 1 -> 1 sN` for each N below 100,000. It takes 0.5 s, but 4.5 minutes with `--together s50000` (6 s for 16,000 stages). README.md gives 40 s for a chain of that length with bypasses.

## 2027-01-07, at d0c8755
A second review, which looked where the first didn't. **One bug, of speed, and no wrong answer.**

### Bug: open starts take minutes on a pipeline that's checked in seconds
A 4K camera with per-pixel feedback and an exposure loop, where every start but the first is open:

    camera 8294400 -> 1 denoise
    denoise 1 -> 1 gain start auto
    gain 1 -> 1 filter start auto
    filter 1 -> 1 denoise start auto
    filter 1 -> 8294400 stats start auto
    stats 1 -> 1 exposure start auto
    exposure 8294400 -> 1 gain start auto
    exposure 1 -> 1 camera start auto

- **The right answer** is the starts 0, 0, 1, 0, 0, 8294400 and 1, within seconds. The ticket for open starts says that "a large number mustn't mean a long wait". The one exception that the owner has granted is in TICKET.md: `--fill` may be as slow as the check of the filled-in file. Here that check takes 3 s.
- **What the program did:** `--fill` gave those numbers after 136 s, which is 45 times as long. Without `--fill`, on a busier machine, it printed nothing for 167 s. With the numbers written in, the whole schedule of 25 million lines is printed in 6 s.

This is the first review's gap 1, and README.md warns of a wait of "10 or more" times. It's called a bug here because it reaches minutes at an ordinary frame size, and doesn't need `--fill`. It's rare: of 46,000 random pipelines with sensors' rates, up to 2,073,600, four were silent for over 20 s. Those took 40 to 95 times as long as their filled-in files.

### For the owner to decide
The first review's gaps 2 to 6 weren't tried again. This one is new:

7. **A schedule can be millions of lines long with no gain in any size.** `cam 1 -> 1 blend / cam 1 -> 8294400 stats / stats 8294400 -> 1 blend start 4147200` prints 8.3 million steps (58 MB). Five steps fit the very same sizes: `cam x4147200`, `blend x4147200`, `cam x4147200`, `stats` and `blend x4147200`. With 10^9 for 8294400 and half of that to start, the sizes come after nearly two minutes. About 1 in 300 random pipelines with rates near 500 did the like, with `--together` or without, and all but one of those had starting items. NOTES.md prefers small queues to a short schedule, but here the length buys nothing.

### What else was tried
All of this behaved.
- 10,000 reports of a mismatch or a stall against a separate model: the quoted lines, the loop and every number. Following the advice to write `start auto`, on any quoted line, always ended in a schedule. Stages had names like `start`, `auto`, `x2` and `Schedule`.
- 26,000 pipelines that were changed in ways that shouldn't matter: lines shuffled, rates and starts scaled up toward 2^63, an unrelated pipeline added, and the chosen starts written in.
- 30,000 files with stray bytes, against a separate reader. None was misread, and `--fill` changed no other byte.
- 60,000 looped pipelines with rates in the millions and a short schedule, most with open starts. `--fill` took under 0.1 s on each that had an answer.
- 1,000 stages in 100 loops with open starts, which were separate, overlapping, nested or round one hub, each in under a second. Also 500,000 loops, a comment of 300 MB and 30 million blank lines.
- Input and readers that paused for two minutes, named pipes, streams that don't block, a terminal, and signals while reading, searching and printing. An endless schedule's memory stayed the same for 30 s.
