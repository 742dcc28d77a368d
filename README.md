# Throttle Schedule Planner

Plans the live migration of a busy virtual machine. It fits a model of the dirty page rate to your samples, and picks a vCPU throttle for each copy round so that the predicted total time is as short as it can be, or so that it meets your deadline with the lowest throttle.

## Running it
Build it with `stet build`, which writes tmp/main. Then, with the made-up samples in examples/:

    $ tmp/main examples/database.csv --memory 16GiB --bandwidth 10000 --downtime 300ms --max-step 20
    Reachable in 5 rounds.

    round  throttle  dirty pages/s  pages sent  pages left           time  pause if last
        1       20%        325,413   4,194,304   4,194,304  13,743.896 ms  13,743.896 ms
        2       40%        228,370   4,194,304   3,138,688  13,743.896 ms  10,284.853 ms
        3       60%        140,428   3,138,688   1,444,278  10,284.853 ms   4,732.611 ms
        4       80%         64,812   1,444,278     306,729   4,732.611 ms   1,005.090 ms
        5       99%         13,626     306,729      13,696   1,005.090 ms      44.880 ms

    Final pause: 44.880 ms, for a budget of 300.000 ms
    Total time:  43,555.223 ms, with the pause
    Guest loses: 19,243.255 ms per vCPU, with the pause
    Link speed:  305,176 pages/s
    Fit error:   1.5% typical, 2.8% at worst

"Guest loses" is the sum of each round's time × its throttle ÷ 100, plus the whole pause.

The samples are a CSV file, or `-` for standard input, with the columns `throttle_percent`, `bandwidth_mbps` and `dirty_pages_per_sec`. Other columns are ignored, whatever their names, but each of those three may be there only once. The samples need at least two different throttles. Sample up to the highest throttle that you allow, since the plan will use it if it helps. Sample each bandwidth at both a low and a high throttle, since a bandwidth counts as sampled at whatever throttle, and the model may be far off at the others. A warning follows a plan that goes beyond the sampled throttles or bandwidths, or whose model fits poorly. "Unreachable" is a verdict on every throttle up to your cap, so it's also followed by a warning whenever the samples stop short of that cap, or of one that's suggested.

Every row counts as a sample, even one that repeats another, so pasting six rows twice makes twelve and may change the plan. Tens of thousands of rows are slow: a day of them at one a second takes about 20 s, or about 100 s if the rate drops in one step.

| Option | Meaning | Default |
|-|-|-|
| `--memory SIZE` | the machine's memory, with a unit. `16G`, `16GB` and `16GiB` all mean 16 × 2³⁰ bytes, `16384B` is bytes, and a bare number is refused | required |
| `--bandwidth MBPS` | the link's speed, in megabits per second | required |
| `--downtime TIME` | the longest final pause | required |
| `--max-step N` | the most that the throttle may rise in a round, starting from 0 | 10 |
| `--max-rounds N` | the most copy rounds, not counting the pause | 30 |
| `--max-throttle N` | your cap: the highest throttle that any plan may use, from 0 to 99 | 99 |
| `--deadline TIME` | the longest total time, with the pause | none |
| `--page-size SIZE` | the size of the pages that the samples count. A bare number is bytes | 4KiB |
| `--brief` | print just the verdict and the throttles, on one line | off |

It exits with 0 if the budget and any deadline can be met, 1 if that's unreachable (and shows the closest plan), 2 for bad input, and 3 if the output couldn't be written, or 141 if its reader went away.

### The plan on one line, for a script
With `--brief`, standard output is exactly one line. It has `reachable` or `unreachable`, and then each round's throttle in order, separated by single spaces. The final pause has no number.

    $ tmp/main examples/database.csv --memory 16GiB --bandwidth 10000 --downtime 300ms --max-step 20 --brief
    reachable 20 40 60 80 99

After `unreachable` come the closest plan's throttles, with no reason or suggested cap. The fit, the plan and the exit codes are the same as without `--brief`.

**Warnings go to standard error,** in the same words, before the line is printed. They don't change the exit code, so have your script show them, or stop if there are any, and don't mix them into the line with `2>&1`. If a warning can't be written, no line is printed, and the exit code is that of lost output.

### Sparing the workload
Without a deadline, a plan goes as far as your cap for any predicted gain. With one, you get the plan whose highest throttle is lowest, of those that fit the budget and are in time. Its rounds are just those that a cap at that throttle gives. Here a minute is enough to hold at 44%, in place of 99%:

    $ tmp/main examples/database.csv --memory 16GiB --bandwidth 10000 --downtime 300ms --max-step 20 --deadline 1m
    Reachable in 12 rounds.

    round  throttle  dirty pages/s  pages sent  pages left           time  pause if last
        1       20%        325,413   4,194,304   4,194,304  13,743.896 ms  13,743.896 ms
        2       40%        228,370   4,194,304   3,138,688  13,743.896 ms  10,284.853 ms
        3       44%        209,981   3,138,688   2,159,626  10,284.853 ms   7,076.663 ms
        4       44%        209,981   2,159,626   1,485,966   7,076.663 ms   4,869.214 ms
        5       44%        209,981   1,485,966   1,022,443   4,869.214 ms   3,350.342 ms
        6       44%        209,981   1,022,443     703,509   3,350.342 ms   2,305.259 ms
        7       44%        209,981     703,509     484,061   2,305.259 ms   1,586.172 ms
        8       44%        209,981     484,061     333,067   1,586.172 ms   1,091.394 ms
        9       44%        209,981     333,067     229,173   1,091.394 ms     750.955 ms
       10       44%        209,981     229,173     157,687     750.955 ms     516.709 ms
       11       44%        209,981     157,687     108,500     516.709 ms     355.533 ms
       12       44%        209,981     108,500      74,656     355.533 ms     244.633 ms

    Final pause: 244.633 ms, for a budget of 300.000 ms
    Total time:  59,919.513 ms, with the pause, for a deadline of 60,000.000 ms
    Guest loses: 22,653.290 ms per vCPU, with the pause
    Link speed:  305,176 pages/s
    Fit error:   1.5% typical, 2.8% at worst

If some plan fits the budget but none is in time, the closest plan is the quickest that fits. And whenever a higher cap is all that's needed, the verdict names the lowest. Adding `--max-throttle 40` to that command gives:

    Unreachable: no plan that fits the budget meets the deadline.
    The closest plan has 15 rounds.
    It would be reachable with --max-throttle 44.

The cap and the deadline don't change the fit, which always uses every sample. They have two limits:
- **A lower cap can cost the guest more time in all,** since it's throttled for longer. Above, it loses 22.7 s at 44%, and 19.2 s at 99%. Neither option looks for the smallest loss, so compare the "Guest loses" lines.
- **A gentle plan has less room for error in the model.** Its dirty rate is closer to the link's speed, so an error in that rate adds up over more rounds, and it may use nearly all of the deadline, as above. No warning checks the total time against the samples, so give a deadline that leaves some time to spare.

### When one rate dwarfs the rest
    Warning: most samples are under 1% of the highest, so the fit gives them little weight.

More than half of the rows have a rate that's strictly under 1% of the highest. The model may be several times off for those, and the fit error won't show it. **Don't rely on the plan yet.** Look at your highest rates. If one is a glitch, such as a wrapped counter, remove it or measure it again. If they're real, plan again from just the samples around the throttles that you'd use.

This warning comes before any others, and doesn't change the fit, the plan, the verdict or the exit code. **It doesn't find every glitch.** One that's up to 100 times the other rates, or that dwarfs only half of the rows, still skews the fit without it.

### When the samples don't bear the verdict out
At most one of these three warnings is given. It comes after any others, and doesn't change the fit, the plan, the verdict or the exit code.

    Warning: on straight lines between the samples, the pause is over twice the budget.

The plan is reachable by the model, but it counts on rates that you didn't measure. **Don't start the migration yet.** Sample at the plan's throttles on your link, above all where it ends, and plan again.

The check takes the lowest rate at each sampled throttle, whatever its bandwidth, and joins neighboring throttles by straight lines. It goes through all of the plan's rounds at those rates, and warns if the last one's pause is more than twice the budget. A plan that goes outside the sampled throttles gets the warning about that instead.

**It's no safety margin.** A plan with no warning may pause for twice the budget even on those lines, and for longer if the true rate is above them. It's also lenient where rates differ a lot between bandwidths, since the lowest rate may be from a link that's unlike yours.

    Warning: a sample dirties memory more slowly than the link copies it.

The model says "Unreachable: at every throttle", with or without "up to", but a sample at or below your cap, at any bandwidth, has a rate below the link's speed. **Don't call the migration off yet.** Sample that throttle and those near it again on your link. If the low rate holds, plan again from just the samples around it, since the fit gives little weight to rates that are far under the highest.

    Warning: on straight lines between the samples, the pause fits the budget.

By the model, no plan fits the budget, but at the rates that you measured the closest one would. **Don't call the migration off yet.** Sample at the closest plan's throttles on your link, above all where it ends. If the rates hold, plan again from just the samples around there, or allow more rounds.

The check takes the highest rate at each sampled throttle, whatever its bandwidth, and counts pages as the first check does. It goes through the closest plan, keeps its last throttle going up to your limit on rounds, and warns if any round fits the budget. It isn't made if that plan goes outside the sampled throttles, or if you're warned of a slow sample.

**It's no promise.** It ignores your deadline, and the true rate may be above the lines. **Nor does its absence show that no plan would do,** since it only tries the closest plan's throttles. If the model sees no gain anywhere, that plan is a single round at your first step or below, and harder throttles aren't tried. One high rate at a throttle, from any link, can also silence it.

## How it works
The model (src/model.stet) is a smooth curve with a single valley: the dirty rate may fall with throttle, rise, or fall and then rise. The fit (src/fit.stet) gives it only the terms that the samples call for, and passes over a curve that dips between two samples to under half of its lowest rate at a sampled throttle. The forecast (src/forecast.stet) is the model's rate at each whole throttle on your link. The planner (src/plan.stet) climbs as fast as the step allows to the lowest rate that's within the cap, and stays there. For a deadline or a suggested cap, it searches for the lowest cap whose plan gets there.

Speeds that are measured on one link never quite agree. So with any number of samples, if the highest sampled bandwidth is **less than 1.25 times** the lowest, the samples count as taken at one bandwidth. The dirty rate is then taken to be the same at any other, and the plan and fit error are those that identical bandwidths would get. The warning about bandwidth still goes by the true sampled range. A real effect within so narrow a range is missed, so to learn what bandwidth does, sample at clearly different speeds, such as 8000 and 10000.

Otherwise the bandwidth has an effect, within one limit: at any throttle, **a link k times as fast changes the model's rate by at most k times,** up or down. A real effect that's steeper than that is understated, and may only show as a poor fit. And a bandwidth that drifts as the throttle rises can still take that much of the throttle's credit, so hold it steady while you sample.

A few samples can't settle what's noise and what's a curve, so with **fewer than twelve** the fit goes by this rule:
1. It takes the straight line in throttle that has the lowest typical error, of those that never rise and aren't below zero at 100%. If that error is 5% or less, the line is the model, between the samples and beyond them.
2. If not, and the samples don't count as one bandwidth, it takes the best such line multiplied by a power of the bandwidth from −1 to 1. If that's within 5%, it's the model.
3. In either case, a slope that can't be told from noise is left out, and the plan then doesn't throttle.
4. If neither is within 5%, the samples are fitted as twelve or more would be, so a clear curve or valley is still followed.

So a gentle real curve is missed with so few samples. And beyond the samples, any model is a guess. So is a curve between samples that are far apart, and that only gets a warning if straight lines put the pause at over twice the budget, so sample at the throttle where the plan ends before you rely on it.

Far from the samples, a steep model's rate can be too large to count: 2⁶³ bits per second or more, or enough to overflow its formula. That counts as the largest rate that can be, so a round there leaves the whole memory. The samples are refused only if that's so at every throttle from 0 to 99.

## What's proved, and what's only tested
The proofs run from the values of your options and the fitted model to the printed text and the exit code. They leave two gaps:
- **They go by the model's rates, and don't say that those are right.** So either verdict can be at odds with your own samples, and not always with a warning. Nothing here has been compared with a real migration.
- **They don't rule out a crash,** since they're about runs that finish.

### Proved
**Your options** (src/options.stet). The plan is for the fewest pages of your size that hold your memory, for your bandwidth to the nearest bit per second, and for exactly your downtime, deadline, step, cap and limit on rounds.

**The forecast** (src/model.stet). The dirty rate that a plan uses for a throttle is never below the model's, taken to the nearest bit per second, or as the largest that can be counted if it's too large. It's exactly the model's, unless that rises somewhere on its way down to its lowest (see "Checked on every run"). The lowest rate, and the gentlest throttle that has it, are always the model's. Samples that were read get a plan, or the closest one, unless the model's rate is too large to count at every throttle from 0 to 99 (src/answer.stet).

**The plan** (src/plan.stet), going by that forecast:
- Every throttle is a whole percent from 0 to your cap, even in the closest plan, and rises by no more than the step.
- It has at least one round, and no more than the limit.
- Each round sends what the one before left, and leaves what's dirtied meanwhile. That's the whole memory if its rate is no slower than the link, as one that's too large to count is.
- It ends with the first round that fits the budget, and is called reachable just if one does and it meets any deadline.
- If any plan within the limits fits the budget and meets any deadline, this one does.
- With a deadline, no such plan has a lower highest throttle, or takes less total time with the same one.
- With no deadline, or one that can't be met, it fits the budget if any plan within the limits does, and none that fits takes less total time.
- If none fits, no plan leaves fewer pages than this one, or as few in less time.
- It never throttles harder than the gentlest throttle that has the lowest dirty rate up to your cap.

**The suggested cap** (src/plan.stet, src/answer.stet). One is named just when your cap is unreachable and a higher one is reachable. Running the command again with it gives "Reachable", though perhaps with a new warning, and with any lower cap doesn't.

**The report** (src/report.stet, src/answer.stet). The verdict, its reason, every cell of the table, the final pause, the budget, the total time, the deadline, the guest's loss and the link's speed are those of that plan. Times are rounded up to a microsecond, and rates to the nearest page. It never says "Unreachable" if a plan within your limits fits the budget and meets any deadline, nor "at every throttle" if the model's rate at some throttle up to your cap is below the link's speed by more than a rounding error.

**The line of `--brief`** (src/report.stet, src/answer.stet). It's exactly the verdict and the throttles of the plan that the same options get without `--brief`, and it comes with the same warnings and exit code.

**The warnings** (src/doubts.stet). Each is given once in these cases, and never otherwise:
- More than half of the rows were found to be under 1% of the highest rate. This one comes first. Comparing a rate with 1% of the highest is only tested.
- The fit's typical error is above 10%.
- The plan uses a throttle outside the sampled range, or it's unreachable and the samples stop short of your cap or a suggested one.
- The link is faster than every sample, or slower than every sample.
- The verdict is "Reachable", every round is within the sampled throttles, and the pause that was worked out on straight lines is over twice the budget. Working it out is only tested, apart from picking the samples for a line's ends (src/lines.stet).
- The reason is "at every throttle", and a sample at or below your cap was found to be slower than the link. Comparing a sample's rate with the link's is only tested.
- The closest plan misses the budget, no slow sample is warned of, and a round was found to fit on straight lines. That's never so if the plan goes outside the sampled throttles. Finding such a round is only tested, apart from picking the samples for a line's ends.

**The command** (src/main.stet). Once its options and input are read, it prints that report and those warnings, and nothing else. If the pause fits the budget and the total time meets any deadline, it says "Reachable" and exits with 0. Otherwise it says "Unreachable" and exits with 1. If the output couldn't be written, it gives neither code. If the samples or the forecast are refused, it prints no plan and exits with 2. With `--brief`, the line takes the report's place, and is printed only once any warnings have been written to standard error.

**Of the fit** (src/fit.stet), just one thing: samples that count as one bandwidth get the same fit, whatever those bandwidths are.

### Checked on every run
Rounding can make the model's rate rise a little on its way down to its lowest. The forecast levels that out by raising the rates before it. That it raises none by more than a rounding error, of one bit per second plus a billionth of the rate, is checked and not proved. More would be a bug in the model, and stops the tool with 101.

### Only tested
- **The rest of the fit:** its model and its errors against made-up machines with and without noise, the rule for a few samples against a slow search for their best line, that the rows' order makes no difference, the limit on a dip between samples, that a link k times as fast changes no rate by more than k times, and which bandwidths count as one, on both sides of 1.25 times.
- **The model's formula,** and its single valley on generated coefficients, including saturated ones.
- **The exact arithmetic behind the first warning and the last three** (src/fraction.stet): whether a rate is under 1% of the highest, the rates on the straight lines, the pages that they leave, and whether a sample is slower than the link. They're tested at their ties, and on generated samples against a count in whole numbers.
- **That a deadline's rounds are just those of a cap** at its highest throttle.
- **Reading:** turning words such as `16GiB` and `300ms` into values, the defaults, refusing bad options and a `--memory` with no unit, opening the right file, and the CSV.
- **The last of the printing:** lining the table's cells up into text, and writing the fit's errors and the warnings' ranges.

A test on generated samples and options cuts the `--brief` line out of the printed report, and compares the two. One more runs the whole command on generated straight-line machines and options, and checks the printed numbers as you would by hand. Others compare a deadline's plan and a suggested cap with every possible plan of a small machine.
