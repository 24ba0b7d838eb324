# Payroll With a Past

`payroll` is a command for a payroll clerk. It works out each employee's retirement contributions from formulas that you write. When a fact arrives late, such as a backdated raise, it works the earlier periods out again, and carries only the differences into the next pay run, with an explained adjustment for each period. Closed runs are never rewritten.

This page begins with everyday work: [an example](#try-it), [a pay run](#each-pay-period), [the facts](#the-facts) and [the formulas](#the-plan). Later it covers [what the program doesn't catch](#mistakes-to-watch-for), [a lost file](#if-a-closed-run-is-lost), and what's [proved](#whats-proved) or [only tested](#whats-only-tested). [NOTES.md](NOTES.md) has the finer rules, and [AGENTS.md](AGENTS.md) is a guide to the code.

## Try it
From the top of this project, build the command and put it on your PATH:

```sh
stet build -o tmp/payroll
export PATH="$PWD/tmp:$PATH"
```

A payroll is a folder with the formulas in plan.txt and the employees' facts in facts.csv, both in UTF-8. Close four months of [the example](example), and then backdate a raise to February:

```sh
cp -r example acme
payroll close acme 2026-01-31
payroll close acme 2026-02-28
payroll close acme 2026-03-31
payroll close acme 2026-04-30
echo 'Ann,2026-02-15,salary,204000,raise approved in May' >> acme/facts.csv
payroll preview acme
```

The raise adds to three months' savings. It also takes the employer's match to its yearly cap sooner, so April's match goes down. The preview begins:

```text
Pay run for 2026-05-01 to 2026-05-31 (preview, not closed)

Ann                                         saving   match
  This period                              1020.00    0.00
    - gross is 17000.00
    - match is 0.00 (its cap of 2000.00 per year cuts it from 510.00)
  Adjustment for period ending 2026-02-28   +60.00  +30.00
    - salary is 204000, not 180000, for 2026-02-15 to 2026-02-28 (raise approved in May)
    - gross is 16000.00, not 15000.00
    - saving is 960.00, not 900.00
    - match is 480.00, not 450.00
  Adjustment for period ending 2026-03-31  +120.00  +60.00
    - salary is 204000, not 180000 (raise approved in May)
    - gross is 27000.00, not 25000.00
    - saving is 1620.00, not 1500.00
    - match is 810.00, not 750.00
  Adjustment for period ending 2026-04-30  +120.00  -90.00
    - salary is 204000, not 180000 (raise approved in May)
    - match earlier in the year is 1740.00, not 1650.00, after changes from the period ending 2026-02-28
    - gross is 17000.00, not 15000.00
    - saving is 1020.00, not 900.00
    - match is 260.00, not 350.00 (its cap of 2000.00 per year cuts it from 510.00)
  Due in this run                          1320.00    0.00
```

## Each pay period
1. Add any new or corrected facts to facts.csv.
2. Preview the run, and read it through, above all its adjustments.
3. Close it, and pay what it gives as due. That can be negative, if someone was overpaid.
4. **Back the payroll's folder up.**

| Command | What it does |
|-|-|
| `payroll preview acme` | Prints the next pay run, and saves nothing. |
| `payroll close acme 2026-05-31` | Closes the next run, which you name by its last day, prints it, and saves what it printed as a receipt. It refuses a run that's already closed. |
| `payroll show acme 2026-02-28` | Prints a closed run, just as it was. |
| `payroll export acme 2026-02-28` | Prints what's due in a closed run, [as CSV](#exporting-a-run). |
| `payroll history acme Ann` | Prints each period's original amounts, adjustments and total. If anything is owed, it ends with `Still owed`, and `Paid so far`, which is the total plus that. |

The command exits with 1 if it refuses the request or what's in a file, with 2 for a wrong command line or a file that can't be read or written, with 3 if its output was lost or a receipt couldn't be saved, and with 141 if the output went to a closed pipe. After those last two, `close` has still closed the run, and `show` prints it.

## The facts
facts.csv has the columns `employee`, `date`, `fact` and `value`, and may have `note`, which is quoted in explanations. It holds all that you now believe to be true, in any order. To correct the past, add, change or delete rows. When someone leaves, add a salary of 0 and **keep their rows**, since deleting those reverses their contributions.

Write a value as a plain number with no commas, as in `1234.50`, and give a percentage its sign, as in `6%`. Spell each employee's name in the same way in every row.

To catch any misspelled name, which would be paid as a new employee, add employees.txt with a name on each line. `preview` and `close` then refuse the first row whose name isn't spelled exactly as on the list, or else the first listed name that has no rows. Blank lines and extra spaces are ignored. Keep someone who leaves on the list, as you keep their rows.

## The plan
plan.txt holds the formulas. This is the example's:

```text
# The staff retirement plan
periods monthly from 2026-01-01

fact salary              # a year's pay
fact share default 3%    # how much of their pay the employee saves
event bonus

rate match_rate    50% from 2026-01-01
                   75% from 2026-07-01
rate saving_limit  24_500 from 2026-01-01

amount gross = prorate(salary / 12) + bonus

contribution saving = gross * at_end(share)
  cap at_end(saving_limit) per year

# The employer matches savings of up to 6% of pay.
contribution match = min(saving, gross * 6%) * prorate(match_rate)
  cap 2_000 per year
```

`#` begins a comment, and line breaks don't matter. The plan begins with its periods, which are `weekly`, `biweekly`, `semimonthly` or `monthly`. If its year doesn't begin on January 1, follow that with a line such as `year from 04-06`. A period belongs to the year of its last day.

| Definition | What it means |
|-|-|
| `fact share default 3%` | An employee's value, which holds from its row's date until the next row. Before the first it's the default, or 0 if there's none. |
| `event bonus` | An employee's one-off values, such as a bonus or hours worked, added up over the period. Inside `sum_days`, it's just that day's. |
| `rate limit 100 from 2026-01-01 120 from 2027-01-01` | A dated value that's the same for everyone. |
| `let wage = salary / 12` | A name for a formula. It isn't rounded. |
| `amount gross = …` | Money, worked out once a period. It's rounded to the nearest cent, and half a cent away from zero. |
| `contribution saving = …` | An amount that's paid, and adjusted later if need be. |
| `… cap 2_000 per year` | Limits the amount or contribution before it, `per period`, `per year` or `per lifetime`. The limit is a formula, and there can be several caps. |
| `… recover gross * 2% per period` | Limits how much of an overpayment a run [takes back](#taking-an-overpayment-back-in-instalments). A contribution can have one, after any caps. |

A formula has numbers such as `0.5`, `24_500` and `6%`, names that are defined above it, `+ - * /`, parentheses, and these:

| In a formula | What it gives |
|-|-|
| `prorate(x)` | The average of x over the period's days, so a change partway through counts in proportion. |
| `prorate_weekdays(x)` | The same, counting only Monday to Friday. |
| `sum_days(x)` | x for each of the period's days, added up and not rounded. |
| `at_start(x)`, `at_end(x)` | x on the period's first or last day. |
| `previous(name)` | An amount or a contribution in the period before. It can be the one being defined, or one further down. |
| `earlier_this_year(name)`, `earlier_ever(name)` | Its running total, which leaves out this period. |
| `period_days` | The number of days in the period. |
| `min(a, b, …)`, `max(a, b, …)` | The least or the greatest. |
| `if a > b then x else y` | A choice. Compare with `<`, `<=`, `=`, `<>`, `>=` or `>`, and join comparisons with `and` or `or`. Put it in parentheses to use it in a sum. |

Facts and rates can change during a period, so an amount has to read them through `prorate`, `prorate_weekdays`, `sum_days`, `at_start` or `at_end`.

**To pay by the hour, use `sum_days`,** and give each day's hours a row:

```text
fact wage
event hours
let overtime = max(0, hours - 8)
amount gross = sum_days(wage * (hours + overtime / 2))
```

Inside it, facts and rates have that day's value, and an event has only that day's row, or 0, even through a `let`. Amounts, running totals and `period_days` mean what they do elsewhere. Inside the other four functions an event is the period's total, so `prorate(wage * hours)` would pay all the hours at the average wage. Where they're nested, the innermost decides.

Editing a formula corrects the past too. To change one only from a certain day, switch it with a rate:

```text
rate new_terms  0 from 2026-01-01  1 from 2027-01-01
contribution top_up = gross * at_end(if new_terms = 1 then 2% else 1%)
```

## Exporting a run
`payroll export acme 2026-05-31` prints that run as:

```text
period_end,employee,contribution,this_period,adjustments,owed_before,owed_after,due
2026-05-31,Ann,saving,450.00,-2100.00,0.00,1800.00,150.00
2026-05-31,Ann,match,225.00,-950.00,0.00,0.00,-725.00
2026-05-31,Ben,saving,120.00,0.00,0.00,0.00,120.00
2026-05-31,Ben,match,60.00,0.00,0.00,0.00,60.00
```

There's a row for each employee and contribution with a figure that isn't 0, in the report's order. What's owed is positive, so `due` is `this_period + adjustments - owed_before + owed_after`. A name is quoted only if it has a comma or a quote, and lines end with LF. Like `show`, it reads just that run's file, and doesn't check it against the others.

## Taking an overpayment back in instalments
An overpayment is taken back at once, unless its contribution ends with `recover`:

```text
contribution saving = gross * at_end(share)
  cap at_end(saving_limit) per year
  recover min(saving, gross * 2%) per period
```

The limit is a formula like a cap's, and may also read this contribution, after its caps. It's rounded down to the cent, and counts as 0 if it's negative. In each run, for each employee and contribution:
- The debt is what's owed from earlier runs, less the sum of this run's adjustments. So back pay first pays off a debt.
- If the debt is above 0, the run takes back as much as the limit allows, and the rest is owed. This period's own amount is never put off, even if it's negative.
- The limit is only worked out when there's a debt, and for the run's own period. Neither a late fact nor an edit changes what an earlier run took back.
- **There's no limit, so all that's owed is taken back at once,** if the contribution has no `recover` or has left the plan, or if the employee has no row dated in or before the period. That includes renaming the contribution, or renaming the employee without [names.csv](#changing-a-name).

Say you close four months of the example, and then find that Ann's share should have been 3%. With that limit, May's run has these rows, and the reasons for each adjustment:

```text
Ann                                          saving    match
  This period                                450.00   225.00
  Adjustment for period ending 2026-01-31   -450.00  -225.00
  Adjustment for period ending 2026-02-28   -450.00  -225.00
  Adjustment for period ending 2026-03-31   -750.00  -375.00
  Adjustment for period ending 2026-04-30   -450.00  -125.00
  Owed from earlier runs                       0.00     0.00
  Left for later runs                      +1800.00     0.00
    - saving is recovered at up to 300.00 in this run
  Due in this run                            150.00  -725.00
```

Adjustments are still posted whole, each to its own period. Caps and running totals go by the corrected amounts, so **what's been paid can be over a cap by what's owed.**

**To collect from someone who has left,** add an event to the limit. With no pay, their limit is otherwise 0, and they stay in every run, owing the same.

```text
event repaid
contribution saving = gross * at_end(share)
  cap at_end(saving_limit) per year
  recover min(saving, gross * 2%) + repaid per period
```

If Ann leaves at the end of May, the row `Ann,2026-06-20,repaid,1800,paid by check` has June's run take back the 1800.00, so -1800.00 is due. **Date the row in the open period,** since one in a closed period collects nothing. Give each contribution its own event, or the same row raises each of their limits. The row only raises a limit, so nothing shows it if she pays more than she owes. And if her check bounces after the run is closed, deleting the row doesn't bring the debt back.

## Changing a name
If Ann becomes Ann Lee, say so in names.csv, beside facts.csv. Its quoting, spacing and extra columns are treated in the same way.

```text
employee,formerly
Ann Lee,Ann
```

- The next run calls her Ann Lee, sorts her by that name, and is exported that way. The change causes no adjustment, and her caps, running totals and anything that she owes carry on. `show` and `export` still give an earlier run as it was.
- Her rows in facts.csv may have either name, so change them all, or just use the new name from here on. A late fact is adjusted under the new name, even for a period in which she was Ann.
- If there's an employees.txt, list her by the new name alone.
- Once a run has been closed with the row there, `history` takes either name, and prints all her periods under the new one.

Someone with several former names has a row for each, all giving today's name. If she becomes Ann Cole, the rows are `Ann Cole,Ann` and `Ann Cole,Ann Lee`. If she goes back to Ann instead, change the row to `Ann,Ann Lee`. A name that's given as former can appear nowhere else in the file, so `preview` and `close` refuse a row that repeats one, or that lacks a name.

**Keep the rows for good,** and preview the run before you close it. A former name that no closed run has is refused if it's [another spelling](#two-spellings-of-a-name) of a name that one paid, as `ann` is of `Ann`, unless names.csv joins the two. But one that's missing, or misspelled in any other way, such as `Anne`, is another employee, so what she was paid can be reversed and paid again. If that has already happened in a closed run, adding the row causes no further adjustment. If she was paid under both names at once, adding it corrects those periods to what one employee should have had. If a row has her new name before names.csv does, and nothing was paid under it, it's explained as a late fact.

If you take a wrong row out, its names are two employees again. The next run adjusts each of them, and gives that as the reason. **A names.csv that's lost is taken in the same way.** Each name then has its own limit on recovery, so one run can take back more than the limit from one person.

A former name stays hers, so a new employee who's also called Ann needs another, such as `Ann Roy`. Otherwise the new Ann's rows change Ann Lee's pay with no warning, even if there's an employees.txt.

## Mistakes to watch for
Most mistakes are refused, with the file and the line. These ones can get through, so look for them in a preview.

### Numbers and dates
- **Nothing checks that a value is sensible.** A share of `6` is 600%, and a salary of `190.000` is 190. A row with a mistyped year, such as 2062, does nothing until then.
- Most values with a comma are refused, but **`1234,50` can't be told from two cells.** If that leaves the row with a cell for each column, it's read as 1234, and the 50 goes to the next column. In the same way, `190,000 raise` is read as 190 and a note.
- In a formula, a comma separates two numbers. So `max(1,5%)` is the greater of 1 and 5%, and not 1.5%.

### Files that are cut short
A file that's cut short at the end of a line is taken as a correction. Rows that are missing from facts.csv are reversed, and a cap that's missing from plan.txt is lifted. Both show as adjustments.

### Ditto marks
Don't use ditto marks. A `"` that's alone in its cell, spaces aside, is refused unless it's closed on that line. Any other quoted cell may run over several lines, so **a stray quote with text after it, as in `"same`, can still swallow the rows** up to the next quote. And a ditto mark that's curly, or that a spreadsheet has saved as `""""`, is read as a name or a note like any other.

### Two spellings of a name
Two spellings of one name would be paid as two employees, so the second is refused if they differ only in:
- Case, including the Turkish `İ` and `ı`, and the accents that Greek capitals drop. So `Yılmaz` and `Yilmaz` are one name, as are two that differ only in a Greek accent.
- A ligature, such as `æ`, `œ` or `ﬁ`, or `ß` for `ss`.
- The kind of apostrophe, dash or space, as in `O'Neil` and `O′Neil`.
- Invisible characters, full-width or raised ones, or whether an accent is typed as a character of its own.

**Any other difference makes another employee.** That includes other accents, as in `José` and `Jose`, a missing apostrophe, dash or space, and a letter from another alphabet that looks the same. [A list of employees](#the-facts) catches those.

### Gaps in the reasons
These don't affect the amounts.
- A late fact can be missing from an adjustment's reasons if the amount is capped both before and after.
- A late fact is also missing if it only acts through a running total. With `previous(gross)`, a late bonus in February adjusts March, which says only that the earlier gross has changed.
- A late event of 0 can be given as a reason, as in "bonus on 2026-02-05 is 0, not 0".
- If you delete a row of facts just as you part two names, it can be put down to the wrong one.

## If a closed run is lost
Each closed run is a file such as closed/2026-05-31.json, and its receipt is receipts/2026-05-31.txt. If a receipt's run isn't in closed/, then `preview`, `close` and `history` are refused, and name the missing file, or the earliest of several.

To recover, put that file back from a backup. Don't delete the receipt, since that lets the run be paid twice. If there's no backup of the file, make it again:
1. Copy the payroll's folder. In the copy, delete that run's receipt, and any later runs and receipts.
2. Put the copy's plan.txt, facts.csv, and any employees.txt and names.csv back as they were when the run was closed. **facts.csv needs even the rows that had no effect on that run,** such as those dated later. Without them step 3 still passes, but the payroll can later be refused as altered, for a different period.
3. Close the run in the copy, and check that it prints just what the real receipt says. **Don't pay it again.**
4. Move the new file from the copy's closed/ to the real one, and delete the copy.

If those files have a mistake that's now refused, such as a ditto mark, step 3 needs the version of `payroll` that closed the run.

**Restoring the whole folder from an older backup can't be noticed,** because the later receipts go with their runs. Those runs then look open, so check what was last paid before you close another. The same goes for a lost last run that has no receipt, because an earlier version closed it, or because `close` was stopped or failed before saving one.

## If a closed run is edited
Every `preview` and `close` checks the closed runs, and is refused unless all of these hold:
- They're the plan's periods, with no gaps.
- Each began owing what the ones before it left.
- Each original plus its adjustments, and what's still owed, follow from the plan and the facts that were saved with the last run.

So an edit to what's owed in one closed run's file is refused, though matching edits to several may not be. **`show`, `export` and `history` don't check the figures,** and print an edited file as it is.

## What's proved
Stet's compiler proves these rules for every run that `close` saves. They begin once your files have been read, and the next section lists all that they leave to tests. In each of them, the names that today's names.csv joins are one employee.

- **Closed runs are never rewritten.** No file is ever replaced, changed or removed. Only `close` saves any: one for the run that you named, which reads back just as it was worked out, and its receipt. This relies on the disk to refuse a file name that's taken. Some shared folders can't, so two people shouldn't close at once there.
- **A run isn't paid twice.** `close` refuses a run if it finds a receipt for it. `preview`, `close` and `history` stop if a receipt's run is missing from closed/, or if receipts/ can't be read. A receipt is only saved after its run, and holds that run's report. But a run that's [lost along with its receipt](#if-a-closed-run-is-lost) can be closed again. If receipts/ is missing, a file or a broken link, that counts as no receipts. Only a receipt's name is checked, so it won't catch a different version of its run.
- **Originals plus adjustments are right.** After each run they equal, to the cent, what today's plan and facts give from the start, for every employee, period and contribution. Anything else that was paid is reversed. Every run in closed/ is counted.
- **With no news, there's no adjustment.** After a close, the same plan, facts and names give a run with no adjustments. It can still take back an instalment of what's owed.
- **Each adjustment has an explanation.** An amount that's wrong gets one adjustment, with an explanation for that employee and period. An amount that's right gets none.
- **Only listed names are employees.** If employees.txt is there, the employees in the facts are exactly those on the list. If it can't be read, the run stops. Someone who's no longer listed can still be in a run, to have their amounts reversed.
- **Amounts follow a change of name.** Whatever was paid or left owing under a former name counts under today's, and so do its rows of facts. A new run has no amount or debt under a former name. If names.csv can't be read, the run stops.
- **Caps are kept.** A running total is the sum of the employee's earlier amounts, in the plan's year or ever. Nothing is added that takes a total over its cap as it stands in that period, and a total is never over a cap that's a plain number. A cap cuts only as much as it has to, and never makes an amount negative. Caps go by the corrected amounts, so a correction can still lower an earlier amount, and what's been paid can be over a cap by what's owed.
- **What's due adds up.** For each employee and contribution, all that the runs gave as due, less what's still owed, is the corrected total, to the cent. Each run begins owing just what the earlier runs left.
- **Recovery keeps to its limit.** A run takes back as much of a debt as its limit allows, and never more than the limit or the debt. With no debt, nothing is owed. A limit is never negative. It always applies if the contribution has `recover` and the employee has a row dated in or before the period.
- **Arithmetic is exact.** That goes for `+ - * /`, `min`, `max` and the comparisons. Rounding gives the nearest cent, with half a cent going away from zero, and a limit is rounded down. An amount, a cap or a limit on recovery is what you wrote, correctly rounded, if it's just a number, or a rate in `at_start` or `at_end`.
- **Periods leave no gap.** They begin on the plan's first day and follow one another with no overlap. Each belongs to the plan year of its last day.
- **No run is closed on top of closed runs that fail [their checks](#if-a-closed-run-is-edited).**

## What's only tested
These are checked by tests, and aren't proved.

- **Your files are read correctly.** That covers the plan, the facts, the names and the list of employees. Sorting or rewording them changes nothing.
- **A formula comes to what it should.** For any but the simplest, that includes proration, which facts it sees, that `sum_days` pays each hour at its own day's wage, and that nothing is rounded along the way. Each frequency's periods also have the right length.
- **What's printed is right.** That covers the figures in a report, an export or a history, including the sums in `All employees`, `Still owed` and `Paid so far`. `preview` shows the run that `close` would save, and `history` takes any of an employee's names.
- **The reasons for an adjustment are true,** apart from [the gaps above](#gaps-in-the-reasons), and including those for joining or parting names. Neither `recover` nor a change of name is given as one.
- **A change of name alone causes no adjustment.** It isn't proved that the formulas give the same amounts under either name.
- **A limit on recovery is the right employee's,** and is only worked out when there's a debt.
- **The right runs are refused,** with the right message and exit code, and a good run goes through. Ditto marks, second spellings and mistyped former names are refused, and so is `history` if an earlier run is missing.
- **A run is saved as it should be.** Its files get the names closed/DATE.json and receipts/DATE.txt, and are found by them. It records the plan and the facts that it came from.
- **A close happens whole or not at all** through a kill, a power loss or a failing disk, and only once if two people try together. Its receipt is then whole or absent.
- **An earlier version's payroll still works.** One that closed a run with a mistake that's now refused carries on once that's corrected.

To test the formulas, random histories of corrections are compared with a separate day-by-day model. It has one set of formulas, which uses every function, every kind of cap and three limits on recovery. It varies the facts, the rates, the limits, the names, the pay frequency and the start of the year.

## Speed
Every run starts again from the first period. For 1,000 employees with five years of biweekly runs, that takes under a second and 200 MB, or 1.5 s and 280 MB if every period is adjusted. If they all have debts in two contributions, it takes about 2.5 s. A year of daily hours for 1,000 employees takes about a second and 350 MB.
