# Notes

## Open questions about the spec
None.

## Rules that must always hold
1. A closed pay run is never rewritten.
2. For each employee, period and contribution, the original amount plus all its adjustments is, to the cent, what the correct facts would have given from the start.
3. Running again without new facts produces no further adjustment.
4. Each earlier period that changes gets its own adjustment, which says why.
5. No contribution takes a total over its cap, and a cap never takes money back. That goes by the corrected amounts, so what's been paid can be over a cap by what's owed.
6. Arithmetic is exact, and an amount is rounded once, to the nearest cent.
7. If the plan, the facts or the closed runs don't make sense, nothing is closed, and I'm told where to look.
8. A run that has a receipt is never closed a second time, and a receipt is never replaced or removed.
9. With `sum_days(wage * hours)`, every hour is paid at the wage of its own day, however late I enter either.
10. Every plan that worked before gives the same amounts.
11. For each employee and contribution, all that the runs gave as due, less what's still owed, is the corrected total, to the cent.
12. No run takes back more than its limit, or more than the debt.
13. Neither a late fact nor an edit changes what an earlier run took back. `recover` never causes an adjustment, or is given as its reason.
14. A payroll that has never had `recover` prints the same runs and histories as before, apart from the refusals in rule 17 and the reasons for joining or parting names.
15. A change of name alone causes no adjustment, and is never given as a reason for one. In all these rules, the names that names.csv joins are one employee.
16. A payroll that has never had names.csv prints the same as before, unless rule 17 refuses it.
17. `preview` and `close` refuse a ditto mark, a second spelling or a mistyped former name in every payroll, however old. One that isn't refused gets the same amounts as before.
18. A payroll that has closed a run with one of those mistakes carries on once its files are corrected, and its closed runs print as they did.

## Other rules
- Without `recover`, an overpayment is taken back at once. An adjustment can be negative, and so can what an employee is due in a run, even with `recover`.
- A period belongs to the year of its last day. There's no separate pay date.
- An adjustment counts toward the cap of the year that it corrects.
- An edit to the plan reaches back to every closed period that it changes. An edit to `recover` only applies from the open run.
- The pay frequency is fixed once a run is closed. Changing it takes a new folder, where the totals and the caps start from zero.
- A plan's author is trusted, so its work isn't limited. A `prorate` nested directly in 30 others, a `sum_days` nested in several, or a `let` that's squared over and over, runs until it's stopped or out of memory.
- Nothing is due for an employee before the period that holds their earliest row. After that the formulas decide, so a flat contribution needs a condition such as `if at_end(salary) > 0` to stop when they leave.
- An employee can have one row for a fact or an event on a date. A second is refused.
- Two spellings of one name, as README.md lists them, are refused in facts.csv and names.csv together, unless names.csv joins them. Renaming a contribution, or an employee with no row in names.csv, reverses the old name's amounts and pays them under the new one. What the old name owed is then taken back at once.
- What's owed, the caps and the running totals follow an employee to their new name. Two rows for one fact and date are refused, even if they have different names of theirs.
- names.csv needs its first row, even if it has no others. Its names needn't be in facts.csv or in a closed run. A mistake in it is reported before one in the rows of facts.csv.
- A closed run has a name if it paid it, or saved a row of facts under it. Being a former name in that run's names.csv isn't enough, so a mistyped one is refused even after a run was closed with it. A name counts as paid even if it was all reversed later.
- `history` goes by the names that the last run was closed with. If an earlier run reversed one name and paid the other, it shows that as an adjustment of 0.00. `show` and `export` keep the names that their own run had.
- Joining two names that were paid at once is more than a change of name (rule 15), and is adjusted.
- Someone is only said to have been paid as more than one employee if closed runs paid two of their names, in any periods, even if one was later reversed. The rows of a name that was never paid are explained as late ones. If none was paid, that goes for all but one name: one that had an amount such as gross pay, or else a former one.
- Taking a row out of names.csv isn't refused, so that a wrong row can be undone. Each name is left with what the runs gave under it. So what's owed from earlier runs can be negative, for a name that paid off the other's debt.
- An adjustment that comes from parting two names begins by saying so, and then gives any late facts as if the names had always been apart. If it also comes from joining two that were paid, that's the second reason.
- A closed run doesn't keep which of an employee's names a row was written with. So a row that's deleted as they're parted is explained under the name that has the rows it was first saved with, or else the name that it was first saved under. If both names have rows, that can be the wrong one.
- employees.txt has no quoting or comments, and may have a name twice. If it's empty, every row is refused. A CR with no LF after it is refused, as in facts.csv. Another mistake in an earlier row is reported before a name that isn't listed.
- Closed runs aren't checked against employees.txt, so taking a name out of both files reverses its amounts.
- An event dated before the first period is refused. A fact may be dated earlier, and either may be dated in the future.
- A value can't have a comma or a currency sign. A note that's just three digits is refused, since it's probably the end of a number such as 60,000. So is a whole value below 1000 if the next cell, in any column, is a number below 1000, as in `6,5%`. Writing the value as 6.0 says that they're two cells.
- A quoted cell that runs over several lines can't begin with a comma or a line break, spaces aside, since that's how a ditto mark looks. A mistake in an earlier row is reported before a ditto mark.
- Extra columns in facts.csv are ignored, and so are empty lines and rows of blank cells. Any line that isn't empty needs a cell for each column.
- Only a line feed ends a comment. A plan is refused if a comment goes on past another kind of line break.
- Reading a rate before its first date, or dividing by zero, stops the whole run. The side of an `if`, `and` or `or` that isn't needed isn't worked out.
- `sum_days` is the function only if a `(` follows it, so a plan can also have a name called that. It works its formula out on days with no rows too, so dividing by an event there needs an `if`.
- `recover` isn't a reserved word, so a plan can also have a name called that. A cap after it is refused, and so is any span but `per period`. An explanation that quotes a contribution leaves its `recover` out.
- A limit on recovery that can't be worked out stops the whole run, but only if there's a debt. Like a cap's, it has to fit in 64 bits of cents.
- A cap applies after rounding, and its limit is rounded down to the cent. A negative amount passes through it, and makes room. A cap that's lowered from a later date takes nothing back.
- Later formulas and running totals see an amount as it is after rounding and caps. Totals use the corrected amounts, not what was paid at the time.
- Monthly periods begin by the 28th, and semimonthly ones on the 1st or the 16th. The periods can't be changed once a run is closed.
- Runs are closed in order. The clock isn't read, so a run can be closed before its period ends.
- A period whose contributions come out the same gets no adjustment. An employee with no amounts, no adjustments and nothing owed is left out of the run. A debt that arises and is all taken back in one run gets no rows for what's owed.
- An explanation compares with the last closed run, so in "is 960.00, not 900.00" the second figure includes earlier adjustments.
- `show`, `export` and `history` print the closed files as they are, without reading plan.txt or facts.csv. `history` is refused if an earlier run is missing.
- `export` has no row for totals, or for adjustments that cancel out when nothing else is there. It alters no name, even one that a spreadsheet would take for a formula.
- Runs closed before `recover` existed owe nothing. If what's owed is edited in one closed run's file, `preview` and `close` refuse.
- Only a receipt's name counts, and other files in receipts/ are ignored. A closed run needs no receipt, and one that wasn't saved isn't made up later.
- A lost run that has a receipt is reported before any other mistake. If receipts/ can't be read, `preview`, `close` and `history` exit with 2. If it's a file, there are no receipts, and none can be saved.
- An amount or a total has to fit in 64 bits of cents. A formula can nest about 200 deep, and chain about 1,000 operations.
