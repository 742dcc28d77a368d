# Notes

## Rules that must always hold
"My limits" are the cap, the step and the limit on rounds.

1. Every throttle is a whole percent from 0 to my cap, which is at most 99, even in the closest plan. None is harder than the gentlest throttle that has the lowest rate up to my cap.
2. No round's throttle rises above the one before by more than my step. The first round rises from 0%.
3. A plan has at least one round, even if all of the memory already fits the budget, and never has more than my limit.
4. A plan ends with the first round whose remaining pages fit my budget. I'm told "reachable" exactly when some plan within my limits fits the budget and meets any deadline, and the plan that I'm shown then does both.
5. I'm shown the best plan within my limits. If my deadline can be met, that's the quickest of those that meet it and the budget with the lowest highest throttle. Otherwise, or with no deadline, it's the quickest that fits the budget, however small the gain. If none fits, it's the quickest of those that leave the fewest pages.
6. A suggested cap gives "Reachable", and no lower one does.
7. Valid samples always get a plan, or the closest one, if the rate at any throttle from 0 to 99 can be counted, even above my cap. A round at a rate that can't be leaves the whole memory.
8. When I have fewer than twelve samples, and a straight line that never rises and isn't below zero at 100% fits them within 5%, I'm never given a plan that rests on a curve.
9. At any throttle, a link k times as fast never changes a predicted rate by more than k times, up or down, rounding aside. When my highest sampled bandwidth is less than 1.25 times my lowest, their differences don't change my plan at all.
10. I get each of the seven warnings in README.md exactly when its condition there holds, once and in that order. No warning changes the plan or the verdict.
11. With `--brief`, standard output is one line, and every warning goes to standard error. The verdict, the throttles and the exit code are those that the same command gives without it, unless the line or a warning can't be written.

## Other rules
- The line of `--brief` has no number for the final pause, no reason and no suggested cap. So a warning about throttles may be there for a cap that the line doesn't show.
- A round leaves its dirty rate times its length, rounded up to a whole page, and never more than the whole memory. So a budget that's too short for one page is unreachable unless nothing is dirtied.
- The pause is just the time to send the pages that are left. Nothing is allowed for device state or protocol overhead.
- Printed times are rounded up to a microsecond, and rates to the nearest page. The total time and the guest's loss are each rounded once, so they can be a little under what the table's times give.
- A deadline of 0s is accepted, as a budget of 0s is, and no plan meets it.
- A suggested cap goes by my deadline as well as my budget. So none is suggested if a higher cap would fit the budget but still be late.
- Warnings 4 and 6 go by the link's speed as it's given, and not rounded as the plan's is. Warning 4 goes by the true sampled range, even if that's so narrow that it counts as one bandwidth.
- The straight lines' rates are exact, going by the samples' decimal numbers as they're written, to 15 significant digits. Unlike the model's, they aren't taken to the nearest bit per second. Their link is the plan's. Warning 5 goes by the pause after all of the plan's rounds, even if an earlier one fits on the lines.
- A sample's throttle may be any number from 0 to 100. The order of the rows makes no difference.
- The fit's errors are the logarithm of the model's rate over each sample's. That's close to a percentage when it's small, and double or half is 69%. But a rate under about 1% of the highest counts for less.
- A slope or a curve that can't be told from the samples' noise is left out of the model. If throttling has no clear effect, the plan doesn't throttle. But a curve with a term for every sample can follow their noise exactly, so an error of 0.0% from a few samples says little.
- A few samples' line times a power of the bandwidth also has to be within 5%. If it isn't, they're fitted as twelve or more would be.
- A few samples' plain line that's within 5% is only compared with a constant rate, and never with a power of the bandwidth. So a small real effect of the bandwidth is missed, or taken for a slope if the harder throttles were sampled at other bandwidths.
- The 5% for a few samples' line applies before rounding, so a line that's 5.04% off misses it. If its slope is then left out, the error that's printed is the flat model's, which may be above 5%.
- The 1.25 times between bandwidths goes by the decimal numbers as they're written, to 15 significant digits, so 0.28 and 0.35 count as different bandwidths. So does the 1% of the highest rate, so 0.57 isn't under 1% of 57.
- The limit on a dip between samples is applied at the lowest and the highest sampled bandwidth, and at the samples' geometric mean. If no curve keeps it and fits well, the fit is a poor one, with its warning.
- Samples that rise with throttle and then fall get the nearest curve that has a single valley.
- A predicted dirty rate is too large to count from 2⁶³ bits per second, or if the model's formula overflows. The table then shows the largest that can be, which is 281,474,976,710,656 pages/s for pages of 4 KiB. An overflow is the one exception to rule 9, and takes a link that's some 10¹⁵⁰ times off the sampled ones.
