# Notes

## Open questions about the spec
None.

## Rules that must always hold
In all of these, the names that names.csv joins are one employee.

1. A closed pay run or its receipt is never rewritten or removed, and a run that has a receipt is never closed a second time.
2. For each employee, period and contribution, the original amount plus all its adjustments is, to the cent, what the correct facts would have given from the start.
3. For each employee and contribution, all that the runs gave as due, less what's still owed, is the corrected total, to the cent.
4. Running again without new facts produces no further adjustment. Neither `recover` nor a change of name alone ever causes one, or is given as its reason.
5. Each earlier period that changes gets its own adjustment, which says why.
6. No contribution takes a total over its cap, and a cap never takes money back. That goes by the corrected amounts, so what's been paid can be over a cap by what's owed.
7. No run takes back more than its limit, or more than the debt. Neither a late fact nor an edit changes what an earlier run took back.
8. Arithmetic is exact, and an amount is rounded once, to the nearest cent.
9. With `sum_days(wage * hours)`, every hour is paid at the wage of its own day, however late either is entered.
10. If the plan, the facts or the closed runs don't make sense, nothing is closed, and the clerk is told where to look. That includes a ditto mark, a second spelling or a mistyped former name, however old the payroll is.
11. What an earlier version accepted still works: its plans give the same amounts, and its closed runs print as they did. A payroll that closed a run with a mistake that's now refused carries on once its files are corrected.

## Other rules
These are the ones that neither SPEC.md nor README.md gives.

### Periods and runs
- Monthly periods begin by the 28th, and semimonthly ones on the 1st or the 16th. The periods can't be changed once a run is closed. That takes a new folder, where the totals and the caps start from zero.
- There's no separate pay date, and the clock isn't read, so a run can be closed before its period ends.
- Nothing is due for an employee before the period that holds their earliest row. After that the formulas decide, so a flat contribution needs a condition such as `if at_end(salary) > 0` to stop when they leave.
- An employee with no amounts, no adjustments and nothing owed is left out of the run. A debt that arises and is all taken back in one run gets no rows for what's owed.
- Renaming a contribution, or an employee with no row in names.csv, reverses the old name's amounts and pays them under the new one.

### Formulas and caps
- A cap applies after rounding, and its limit is rounded down to the cent. A negative amount passes through it, and makes room.
- Later formulas and running totals see an amount as it is after rounding and caps. An adjustment counts toward the cap of the year that it corrects.
- Reading a rate before its first date, or dividing by zero, stops the whole run, as does a limit on recovery that's needed and can't be worked out. The side of an `if`, `and` or `or` that isn't needed isn't worked out.
- `sum_days` works its formula out on days with no rows too, so dividing by an event there needs an `if`.
- `sum_days` and `recover` aren't reserved words, so a plan can also have names called that. `sum_days` is the function only if a `(` follows it.
- A cap after `recover` is refused, and so is a `recover` with any span but `per period`.
- Only a line feed ends a comment. A plan is refused if a comment goes on past another kind of line break.
- An amount, a total, a cap or a limit on recovery has to fit in 64 bits of cents. A formula can nest about 200 deep, and chain about 1,000 operations.
- A plan's author is trusted, so its work isn't limited. A `prorate` nested directly in 30 others, a `sum_days` nested in several, or a `let` that's squared over and over, runs until it's stopped or out of memory.

### The clerk's files
- An employee can have one row for a fact or an event on a date. A second is refused, even under another of their names.
- An event dated before the first period is refused. A fact may be dated earlier, and either may be dated in the future.
- A value can't have a currency sign. A note that's just three digits is refused, since it's probably the end of a number such as 60,000. So is a whole value below 1000 if the next cell, in any column, is a number below 1000, as in `6,5%`. Writing the value as 6.0 says that they're two cells.
- A quoted cell that runs over several lines can't begin with a comma or a line break, spaces aside, since that's how a ditto mark looks.
- Extra columns in facts.csv are ignored, and so are empty lines and rows of blank cells. Any line that isn't empty needs a cell for each column.
- employees.txt has no quoting or comments, and may have a name twice. If it's empty, every row is refused. A CR with no LF after it is refused, as in facts.csv.
- Closed runs aren't checked against employees.txt, so taking a name out of both files reverses its amounts.
- names.csv needs its first row, even if it has no others. Its names needn't be in facts.csv or in a closed run.
- Two spellings of one name are refused across facts.csv and names.csv together, unless names.csv joins them.
- In the check for a mistyped former name, a closed run has a name if it paid it, or saved a row of facts under it. Being a former name in that run's names.csv isn't enough, so a mistyped one is refused even after a run was closed with it. A name counts as paid even if it was all reversed later.

### Which mistake is reported first
- A lost run that has a receipt comes before any other mistake.
- `preview` reports a mistake in the clerk's files before a closed run that can't be read. `close` reports that run first, and then a run that's already closed.
- A mistake in names.csv, including a mistyped former name, comes before one in the rows of facts.csv. A mistake in an earlier row comes before a ditto mark, or a name that isn't listed.

### Joining and parting names
- Taking a row out of names.csv leaves each name with what the runs gave under it. So what's owed from earlier runs can be negative, for a name that paid off the other's debt.
- Someone is only said to have been paid as more than one employee if closed runs paid two of their names, in any periods, even if one was later reversed. The rows of a name that was never paid are explained as late ones. If none was paid, that goes for all but one name: one that had an amount such as gross pay, or else a former one.
- An adjustment that comes from parting two names begins by saying so, and then gives any late facts as if the names had always been apart. If it also comes from joining two that were paid, that's the second reason.
- A closed run doesn't keep which of an employee's names a row was written with. So a row that's deleted as they're parted is explained under the name that has the rows it was first saved with, or else the name that it was first saved under.

### What's printed
- An explanation compares with the last closed run, so in "is 960.00, not 900.00" the second figure includes earlier adjustments. One that quotes a contribution leaves its `recover` out.
- `history` reads neither plan.txt nor facts.csv, and goes by the names that the last run was closed with. If an earlier run reversed one name and paid the other, it shows that as an adjustment of 0.00.
- `export` has no row for totals, or for adjustments that cancel out when nothing else is there. It alters no name, even one that a spreadsheet would take for a formula.

### Closed runs and receipts
- Runs closed before `recover` existed owe nothing.
- Other files in receipts/ are ignored. A closed run needs no receipt, and one that wasn't saved isn't made up later. If receipts/ is a file, none can be saved.
