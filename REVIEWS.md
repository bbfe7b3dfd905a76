# Reviews

## 2027-01-07, at 767a577
**No bug found.** Some known gaps could hurt a user, and are listed below for the owner.

### What was tried
- 40,000 small random pipelines against a separate model, with and without open starts, `--fill` and `--together`. Runs, steps, sizes, chosen starts, exit codes and the warning's numbers all agreed. Without `--together`, the output was exactly that of 8498466, and two long runs took the same time.
- About 35,000 more with `--together`: numbers up to 2^63 - 1, up to 150 stages, and three-stage chains with a huge batch in the middle. None panicked or went silent partway through a schedule, and each chain took at most five steps.
- Thirteen shapes of up to 16,000 stages or more, such as fans, ladders, grids and a shared clock.
- Odd command lines, names, numbers, line ends and encodings. A file cut short, doubled or reached through a link, the output piped back in, and closed or full streams.

### For the owner to decide
In these inputs, ` / ` separates lines.

1. **`--fill` can be far slower than the check of the filled-in file,** which is what the last ticket allows. `a 1 -> 1 b / b 1 -> 1 a start 1 / b 1 -> 10000000 c / c 10000000 -> 1 a start auto` takes 58 s, and the file that it prints is checked in 2.6 s. README.md warns of this.
2. **An impossible batch exits with 0.** With `--together detect`, `detect 1 -> 1 track / track 1 -> 3 fusion / track 1 -> 1 detect start 1` spreads `detect` over three lines. Only standard error says so, and a script that reads the exit code will take it for a batch. `start auto` on line 3 does the same. This is the open question in NOTES.md.
3. **That warning can give advice that doesn't help.** Add `cam 1 -> 1 detect start auto` to the input above, and it ends with "--together never raises an open start. To get more items, raise its LOW." The only open start is on no loop, and `start 1000..` there gives the same warning. It's line 3, which the warning does quote, that needs more.
4. **A stall can take minutes to report.** `a 1 -> 1 b / b 1 -> 1 a start 1 / a 1 -> 1000000000 c / c 1000000000 -> 1 a start 999999999` is one item short on line 4. It had printed nothing when it was stopped after 150 s. README.md lists the shape as slow.
5. **A queue can be far larger than it needs to be,** where two routes join the same stages. With `--together detect`, `left 1 -> 1 detect / right 2 -> 2 log / imu 180 -> 3 log / left 1 -> 1 log / right 1 -> 1 detect / imu 60 -> 1 detect start 61` gives line 4 a size of 60. It only needs 1, with the same batch and every other size as printed: run `imu`, then `left`, `right` and `log` in turn 60 times, then `detect x60`. About 1 in 1,000 random pipelines with rates near 60 had a queue ten times too large, with the option or without. NOTES.md says that sizes needn't be the least.
6. **`--together` can cost the square of a pipeline that has no loop.** Take a chain `s0` to `s100000` at `1 -> 1`, then `s100000 1 -> 12 sink`, and `clk 1 -> 1 sN` for each N below 100,000. It takes 0.5 s, but 4.5 minutes with `--together s50000` (6 s for 16,000 stages). README.md gives 40 s for a chain of that length with bypasses.
