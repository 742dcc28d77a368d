# Throttle Schedule Planner

This command plans the live migration of a busy virtual machine, which can stall if its memory is dirtied faster than the link copies it. It fits a model of the dirty page rate to your samples. Then it picks a vCPU throttle for each copy round, so that the final pause fits your downtime budget as soon as possible.

## Running it
Build it with `stet build`, which writes tmp/main. Give it a CSV file of samples, or `-` to read standard input. The file needs each of these three columns once, and at least two different throttles. Other columns are ignored.

    $ head -n 4 examples/database.csv
    throttle_percent,bandwidth_mbps,dirty_pages_per_sec
    0,5000,391800
    20,5000,301600
    40,5000,208900

    $ tmp/main examples/database.csv --memory 16GiB --bandwidth 10000 --downtime 300ms --max-step 20
    Reachable in 5 rounds.

    round  throttle  dirty pages/s  pages sent  pages left           time  pause if last
        1       20%        325,413   4,194,304   4,194,304  13,743.896 ms  13,743.896 ms
        2       40%        228,370   4,194,304   3,138,688  13,743.896 ms  10,284.853 ms
        3       60%        140,428   3,138,688   1,444,278  10,284.853 ms   4,732.611 ms
        4       80%         64,812   1,444,278     306,729   4,732.611 ms   1,005.090 ms
        5       99%         13,626     306,729      13,696   1,005.090 ms      44.880 ms

    Final pause: 44.880 ms, for a budget of 300.000 ms
    Total time:  43,555.223 ms, with the pause
    Guest loses: 19,243.255 ms per vCPU, with the pause
    Link speed:  305,176 pages/s
    Fit error:   1.5% typical, 2.8% at worst

The guest loses each round's time multiplied by its throttle, and all of the pause. If no plan gets there, the verdict is "Unreachable". You then get the reason, the closest plan, and the lowest cap that would do, if there is one.

## Options and exit codes
| Option | Meaning | Default |
|-|-|-|
| `--memory SIZE` | the machine's memory, with a unit: `16G`, `16GB` and `16GiB` are all 16 × 2³⁰ bytes, and `B` is bytes | required |
| `--bandwidth MBPS` | the link's speed, in megabits per second | required |
| `--downtime TIME` | your budget: the longest final pause | required |
| `--max-step N` | the most that the throttle may rise in a round, starting from 0 | 10 |
| `--max-rounds N` | the most copy rounds, not counting the pause | 30 |
| `--max-throttle N` | your cap: the highest throttle, from 0 to 99 | 99 |
| `--deadline TIME` | the longest total time, with the pause | none |
| `--page-size SIZE` | the size of the pages that the samples count, in bytes if it has no unit | 4KiB |
| `--brief` | print just the verdict and the throttles | off |

Without a deadline, a plan goes as far as your cap for any predicted gain. With one, you get the plan whose highest throttle is lowest, of those that are in time. Adding `--deadline 1m` above holds the throttle at 44%. A gentler plan can cost the guest more in all, here 22.7 s, so compare the "Guest loses" lines.

`--brief` prints one line for a script, such as `reachable 20 40 60 80 99`, or `unreachable` and the closest plan's throttles. Warnings then go to standard error first, so have your script show them, and don't mix them in with `2>&1`.

The exit code is 0 for reachable, 1 for unreachable and 2 for bad input. It's 3 if the output couldn't be written, or 141 if its reader went away.

## Warnings
These follow the report, in this order, and never change the plan, the verdict or the exit code. Of the last three, only the first that applies is given.

1. **"most samples are under 1% of the highest, so the fit gives them little weight"** means that more than half of the rows are strictly under that. The model may be several times off for them, and the fit error won't show it. Remove any glitch, such as a wrapped counter. If the high rates are real, plan again from just the samples around the throttles that you'd use.
2. **"the model fits the samples poorly"** means that the typical error is above 10%. Measure again under a steady load, or plan from a narrower range of samples.
3. **"this extrapolates from samples at …% throttle"** means that the plan goes outside the sampled throttles, or that it's unreachable and the samples stop short of your cap or a suggested one. Sample those throttles too.
4. **"this extrapolates from samples at … Mbit/s"** means that your link is faster than every sample, or slower. Sample on that link.
5. **"on straight lines between the samples, the pause is over twice the budget"** means that a reachable plan counts on rates that you didn't measure. The lines join the lowest rate at each sampled throttle. Don't start yet. Sample at the plan's throttles on your link, above all where it ends.
6. **"a sample dirties memory more slowly than the link copies it"** means that the verdict says "at every throttle", but a sample at or below your cap says otherwise. Don't give up yet. Sample near that throttle on your link, and if the low rate holds, plan from just those samples.
7. **"on straight lines between the samples, the pause fits the budget"** means that the closest plan misses the budget, but one of its rounds would fit on lines through the highest rates. Its last throttle is kept going up to your limit on rounds. Sample where that plan ends, and if the rates hold, plan from just those samples or allow more rounds.

## Limits
Nothing here has been compared with a real migration. Either verdict can be at odds with your own samples, and not always with a warning.

### The fit
- **The model is a smooth curve with a single valley.** It's a guess beyond the samples, and between ones that are far apart, so sample at the throttle where the plan ends. It won't dip between samples to under half of its lowest rate at a sampled throttle.
- **Fewer than twelve samples miss a gentle curve.** They get the best straight line that never rises and isn't below zero at 100%, if its typical error is 5% or less. Failing that, such a line times a power of the bandwidth is tried, and only then a curve.
- **Bandwidths count as one if the highest is less than 1.25 times the lowest.** The rate is then taken to be the same on any link, so sample at clearly different speeds to see a real effect.
- **A link k times as fast changes a rate by at most k times.** A steeper effect is understated, and may only show as a poor fit.
- **A bandwidth that drifts as the throttle rises can take some of the throttle's credit.** Hold each one steady, and sample it at a low and a high throttle, since one row makes it count as sampled.
- **Every row is a sample,** so repeating rows may change the plan. A day of them at one a second takes about 20 s, or 100 s if the rate drops in one step.
- **A rate can be too large to count,** far from the samples. A round there leaves the whole memory, and the samples are refused if that's so at every throttle from 0 to 99.

### The checks
- **Warning 1 doesn't find every glitch.** One that's up to 100 times the other rates, or that dwarfs only half of the rows, still skews the fit.
- **Warnings 5 to 7 use samples from any bandwidth.** One low rate from another link can silence warning 5, and one high rate can silence warning 7. Neither is given for a plan that goes outside the sampled throttles.
- **Warning 5 is no safety margin.** A plan without it may pause for twice the budget on those lines, and for longer if the true rate is above them.
- **Warning 7 is no promise.** It ignores your deadline, and the true rate may be above the lines. Nor does its absence rule out every plan, since it only tries the closest one's throttles. If the model sees no gain anywhere, that's a single round at your first step or below.
- **No warning checks the total time.** Errors add up over a gentle plan's many rounds, so give a deadline with time to spare.

## What's proved, and what's only tested
The proofs run from your options' values and the fitted model to the printed text and the exit code. They don't say that the model's rates are right, and they don't rule out a crash.

### Proved
- **The options.** The plan is for the numbers that you gave, with memory rounded up to whole pages and the link to the nearest bit per second.
- **The rates.** A plan's rates are the model's, to the nearest bit per second, or above them where a dent is leveled out. One that's too large is the largest that can be counted. Samples that were read always get a plan, unless no rate can be counted.
- **The plan.** It keeps your cap, step and limit on rounds, and never throttles harder than the gentlest throttle with the lowest rate up to your cap. Each round sends what the one before left, and leaves what's dirtied meanwhile. The plan ends with the first round that fits the budget.
- **The verdict.** It's "Reachable" just if some plan within your limits fits the budget and meets any deadline. It says "at every throttle" only if the model's rates up to your cap are all at least the link's speed, rounding aside.
- **That no plan is better.** If a deadline is met, none meets it with a lower highest throttle, or sooner with the same one. Otherwise none fits the budget sooner. If none fits, none leaves fewer pages, or as few sooner.
- **The suggested cap.** One is named just when a higher cap is all that's needed, and it's the lowest that does.
- **The output.** The report's words and numbers are that plan's, and the exit code matches the verdict unless output is lost. `--brief` has the same verdict, throttles, warnings and exit code, and its line is printed only once the warnings are written.
- **The warnings.** Each is given once and in order, just when its condition above is found to hold.
- **Of the fit, only this:** samples that count as one bandwidth get the same fit, whatever those bandwidths are.

### Checked on every run
Rounding can leave a dent in the rates on their way down. Leveling it raises no rate by more than one bit per second plus a billionth, or else the tool stops with 101.

### Only tested
- **The rest of the fit** is tested on made-up machines. That includes the model's formula, its single valley, and the rules above for dips, few samples and bandwidths.
- **The arithmetic behind warnings 1, 5, 6 and 7** is tested at its ties, and against a count in whole numbers.
- **A deadline's plan** is tested to have just the rounds that a cap at its highest throttle gives.
- **Reading and layout** are tested through examples and generated input. That covers the options' words and defaults, the CSV, lining up the table, and writing the fit's errors and the warnings' ranges.
