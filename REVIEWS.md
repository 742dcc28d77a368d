# Reviews

## 2027-01-07, of a51d27e
One bug was found. The examples use `--memory 16GiB --downtime 300ms`, and their rates are in pages/s.

### What was tried
- About 350,000 runs on generated samples: lines, curves, valleys, cliffs and noise, at up to four bandwidths. None panicked.
- In 30,000 of them, `--brief` on shuffled rows was compared with the report, and the straight-line warning with an exact count. In a third of those, a few samples' line was compared with a separate search. All agreed.
- Odd spellings and extremes of the options. CSV with a byte-order mark, CR LF, blank rows, quotes, a repeated header, repeated rows or a cut-off end. Input through a link or a pipe, the tool's own output as input, closed standard streams, and 86,400 samples.

### Bug: ordinary samples are refused as bad input, on a link that was sampled
    throttle_percent,bandwidth_mbps,dirty_pages_per_sec
    60,1000,22500
    60,10000,22400
    80,1000,12100
    80,10000,14000
    99,1000,7800
    99,10000,8600

Run these with `--bandwidth 1000 --max-step 99`.

**The right answer** is "Reachable in 5 rounds" at 99%, with a pause of about 150 ms and exit code 0. The link copies 30,518 pages/s, which is faster than every sample, and 7,800 was measured at that very throttle and link. The tool gives that plan from the three rows at 1000 alone. SPEC.md calls for a plan, or for "unreachable" with the closest one.

**The program** prints no plan and exits with 2, with or without `--brief`:

    throttle-plan: the dirty rate that's predicted at this bandwidth is too large to count

The same file gets a plan at `--bandwidth 1500` and at 10000. NOTES.md allows this refusal for a predicted rate of 2⁶³ bits per second, or a link far from the sampled ones. But no sample here is above 22,500, and the operator has no bad input to correct.

It also happens when the samples cover every throttle that's allowed. Take 337,700, 259,100 and 259,000 at 0, 20 and 30% on 8000 Mbit/s, and 350,700, 252,300 and 184,600 at 10, 40 and 50% on 10000. They're refused with `--bandwidth 8000 --max-throttle 50`. It's rare: 16 of 240,000 generated sets of plausible samples, each planned for one of its own bandwidths.

### For the owner to decide
README.md or NOTES.md names the gaps in 1 to 6, so they aren't counted as bugs, but each could hurt. The samples and the link are at 10000 Mbit/s unless it says otherwise.

1. **"Unreachable" can contradict a sample with no warning, if the reason isn't "at every throttle".** Take 1,000,000, 500,000, 95,000 and 3,500 at 0, 50, 90 and 99%, with `--max-step 99`. At 140 Mbit/s they get the warning about a slow sample. At 160 they get "no plan fits the budget within 30 rounds", a pause of 57 s and no warning, though the rate measured at 99% fits in 24 rounds. Should every "Unreachable" be checked on straight lines? That would also catch 382,600, 386,600 and 22,200 at 0, 50 and 99%, which are unreachable "at every throttle up to 80%" under that cap, though straight lines get there.
2. **Samples from a slower link can silence the straight-line warning.** Take 171,500, 398,900 and 1,041,400 at 0%, and 600, 1,200 and 2,950 at 99%, on 5000, 10000 and 25000 Mbit/s. The plan promises a pause of 151 ms at 50%, where nothing was measured, with a fit error of 0.0% and no warning. The line between the two samples on the plan's own link gives 6.4 s. Should the check prefer those samples?
3. **A deadline isn't checked against the samples.** With `--deadline 70s --max-step 99`, rates of 400,000, 290,000, 145,000 and 14,000 at 0, 33, 66 and 99% are reachable in 66 s, with no warning. Straight lines give 74 s, and a pause of 478 ms. Should that get a warning?
4. **A warning doesn't change the line or the exit code of `--brief`.** Rates of 1,600,000, 1,600,000, 320,000 and 320,000 at 0, 33, 66 and 99% all outrun the link, and give `reachable` and 0. A script that doesn't read standard error would start the migration. This is the open question in NOTES.md.
5. **Between two sampled bandwidths, the rate can be absurd with no warning.** Take 952,900, 399,000, 294,900, 247,600 and 187,600 at 0, 20, 40, 60 and 80% on 1000 Mbit/s, and 248,900 at 99% on 10000. At 2000, the table shows 12,650,612,031,954 pages/s. README.md's advice to sample both ends doesn't always prevent a bad rate. Take 808,200, 750,600 and 749,900 at 0, 50 and 99% on 1000, and 930,500, 948,300 and 659,500 on 25000. At 10000 they give 279,431 at 99%, under half of any sample.
6. **Repeated rows count as new samples,** so pasting six rows twice ends the rule for fewer than twelve. With `--deadline 80s`, that changed the verdict for 30 of 600 noisy lines.
7. **Many samples are slow.** A day of them at one a second, 86,400 rows, took 16 to 23 s on a smooth curve, and 103 s when the rate drops in one step. No page gives a limit on their number.

## 2027-01-07, a second review, of 5f3e251
One small bug was found. The examples use `--memory 16GiB --downtime 300ms --bandwidth 10000`, and their rates are in pages/s. The samples are at 10000 Mbit/s unless it says otherwise.

### What was tried
- 30,000 machines with a known curve, sampled on the plan's link at 5 to 100 throttles, with up to 3% noise. The plan was replayed at the true rates. With no warning, 29 were wrongly unreachable, and each of those that was looked at needed over 20 rounds. Ten paused for over 700 ms, and none for over 1 s.
- 60,000 more with awkward samples: a bandwidth that drifts or jitters, a stray row from another link, one glitched rate, a row at 100%, clustered throttles, and a nearly idle machine. None panicked. Eight of the idle ones met the bug above, which is still there.
- 12,000 pairs of runs for each small change: another page size, everything ten times larger, and one sample larger by 1.
- Samples that arrive over five minutes, from a pipe or a FIFO, a terminal as input, non-blocking pipes, a reader that stalls for two minutes, and signals while it reads, fits and writes. A 300 MB file, 50,000 columns, throttles such as 49.99999999999999, and more spellings of CSV, sizes and times.

### Bug: a file is refused if two columns that aren't used have the same name
    time,throttle_percent,bandwidth_mbps,time,dirty_pages_per_sec
    09:00,0,10000,09:01,400000
    09:05,50,10000,09:06,200000
    09:10,99,10000,09:11,4000

That's what pasting two logs side by side gives.

**The right answer** is "Reachable in 9 rounds" and exit code 0, which the tool gives if the second `time` is renamed. NOTES.md says "Columns are found by name, and others are ignored", and each of the three columns that it needs is there once.

**The program** prints no plan and exits with 2. It's a small bug, since the message says what to change:

    throttle-plan: two columns have the same name, on line 1

### For the owner to decide
These follow on from the list above. README.md or NOTES.md names each gap, so they aren't counted as bugs. None of these runs gives a warning.

8. **A bandwidth that drifts as the throttle rises can take all of the throttle's credit.** Take 880,000, 420,000, 200,000 and 96,000 at 0, 33, 66 and 99%, measured at 11500, 10500, 9500 and 8600 Mbit/s. The rate falls ninefold, but the answer is "Unreachable", and the closest plan stays at 0% for 30 rounds. It uses 297,736 there, where 880,000 was measured. With 10000 in every row, it's reachable in 11 rounds. Should there be a warning when no bandwidth was sampled at two throttles?
9. **One glitched rate hides all the others, and the fit error then looks better.** In examples/database.csv, change the first rate to 4294967295, as a wrapped counter would. The error falls from 1.5% to "0.1% typical, 0.1% at worst", though the model has 59,351 at 99%, where 13,600 was measured. With `--max-step 20 --deadline 45s`, it promises 44.9 s at 44%. The true file needs 68% for that, and takes 59.9 s at 44%. Should there be a warning when nearly all of the samples are under 1% of the highest?
10. **A sample at 100% ends the warning about throttles, but may do nothing for 99%.** Take 400,000 at 0, 25, 50 and 75%, and 0 at 100%. With `--max-step 99`, the model has 399,102 at 99%, and the verdict is "Unreachable: at every throttle". Straight lines give 16,000 there. The sample at 100% is above any cap, so it can't earn the warning about a slow sample either. Of about 6,700 generated machines whose last sample was at 100%, 139 were called unreachable with no warning, though they fit in under 20 rounds. Should such a sample count as reaching the cap?
11. **With few throttles, one page per second can turn the verdict.** Take 512,000, 426,100 and 16,800 at 0, 50 and 99%, with `--max-step 99 --max-throttle 80`. They're reachable in 17 rounds, at a rate of 242,861. With 512,001 as the first, they're unreachable, at 273,941. Both show a fit error of 0.0%. Adding 1 to a sample turned 8 of 12,000 verdicts. Should there be a warning when curves that fit equally well disagree on the verdict?
