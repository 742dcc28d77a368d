# Notes

## Open questions about the spec
- **What does the first round's throttle rise from?** The spec limits a rise over "the previous one". We take the machine to start unthrottled, so the first round is at most one step. If it were free, the step would never limit anything.
- **Is there a round if all of the memory already fits the budget?** A plan "ends with the first round" that fits, so it always has at least one, though pausing at once would be quicker.
- **Which plan is "closest"?** We take the one that leaves the fewest pages, and so has the shortest pause. Of those, it's the quickest.

## Rules that must always hold
1. Every throttle is a whole percent from 0 to 99.
2. No round's throttle rises above the one before by more than the allowed step.
3. A plan never has more rounds than my limit.
4. A plan ends with the first round whose remaining pages fit my downtime budget, and one that I'm told is reachable never pauses for longer than that.
5. No plan within my limits is predicted to finish sooner.
6. I'm told "unreachable" only if no plan within my limits gets there, and then none comes closer than the one that I'm shown.
