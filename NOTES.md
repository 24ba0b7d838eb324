# Notes

## Open questions about the spec
- **Should an overpayment be taken back all at once?** It is here. An adjustment can be negative, and so can what an employee is due in a run. Nothing is spread over later runs.
- **Which year does a period belong to if it straddles two?** Here it's the year of its last day. There's no separate pay date.
- **Which year's cap does a late adjustment count toward?** Here it's the year of the period that it corrects, since the total has to be what the correct facts would have given from the start. Some tax rules go by the day of payment.
- **Is an edit to a formula or a rate a correction too?** It is here, so it reaches back to every closed period that it changes.

## Rules that must always hold
1. A closed pay run is never rewritten.
2. For each employee, period and contribution, the original amount plus all its adjustments is, to the cent, what the correct facts would have given from the start.
3. Running again without new facts produces no further adjustment.
4. Each earlier period that changes gets its own adjustment, which says why.
5. No contribution takes a total over its cap, and a cap never takes money back.
6. Arithmetic is exact, and an amount is rounded once, to the nearest cent.
7. If the plan, the facts or the closed runs don't make sense, nothing is closed, and I'm told where to look.
