# Reviews

## 2027-01-09, after names.csv (ca0e4be)
No wrong amount, lost data or panic was found. There are two bugs, both in the reasons given for an adjustment.

Each case begins with a copy of example/ in which January to April 2026 have been closed.

### Bugs
**1. When a row leaves names.csv, an adjustment is blamed on facts that didn't change.**
- Input: write names.csv with the row `Ann Lee,Ann`, and close May. Delete names.csv, and preview. facts.csv is never touched.
- Right answer: May's two adjustments say that names.csv no longer joins the names. That's the only change, and NOTES.md's rule 4 has each adjustment say why. The program does give that reason for January to April, if her rows in facts.csv were changed to Ann Lee.
- What it did: the amounts are as NOTES.md says, but names.csv is mentioned nowhere. The clerk is told of a change of salary that never happened, and `close` would keep that for good:

  ```text
  Ann
    Adjustment for period ending 2026-05-31  +900.00   0.00
      - Ann now has facts dated in or before this period
      - salary is 180000, not 0
      - share is 6%, not 3%, for 2026-05-31
  Ann Lee
    Adjustment for period ending 2026-05-31  -900.00   0.00
      - Ann Lee no longer has any facts dated in or before this period
      - salary is 0, not 180000
  ```
- The same happens if the row is changed to `Ann Cole,Ann`, and `Ann Cole,Ann Lee` is forgotten. And after undoing the wrong row `Ben,Ann`, the only cause given for Ben's May is "share is 3%, not 6%", though his own share was always 3%.

**2. A late event of 0 is given as a reason (minor).**
- Input: add `Ann,2026-02-05,bonus,0,` and `Ann,2026-02-06,bonus,10,` to facts.csv, and preview. A late timesheet with days of 0 hours would have such rows.
- Right answer: February's only cause is the bonus on the 6th, since a day with no row already counts as 0.
- What it did: it also printed "bonus on 2026-02-05 is 0, not 0".

### For the owner to decide
README.md or NOTES.md allows each of these, or names the gap. Each was tried, and could hurt someone. All exit with 0 and no warning, unless it says otherwise.
1. **A new hire who has someone's former name changes that person's pay.** With `Ann Lee,Ann` in names.csv, the row `Ann,2026-06-01,salary,30000,hired` cuts Ann Lee's saving from 900.00 to 150.00, and the new Ann gets nothing. There's no adjustment to draw the eye, and an employees.txt that lists Ann Lee and Ben lets it through.
2. **A comma in a value can still be misread.** `Ann,2026-05-01,salary,190,000 raise` is a salary of 190, so her saving is 0.95. `Ann,2026-05-05,bonus,1234,50` is 1234.
3. **A lost names.csv isn't refused** (NOTES.md's first question). Her amounts move between the names again, which the ticket set out to stop. If she's in debt, more than her limit can be taken: with README.md's example of `recover`, renamed in June and the file lost in August, that run took back 600.00 across the two names, against a limit of 300.00.
4. **A former name isn't checked against the closed runs.** With her rows changed to Ann Lee, `Ann Lee,ann` reverses 6200.00 under Ann and pays it again, although the names differ only in case.
5. **A receipt isn't compared with its run.** Close May with README.md's backdated raise, and replace closed/2026-05-31.json with that of a copy closed without it. June pays the 420.00 again.
6. **A broken link at receipts/ counts as no receipts,** though one at names.csv or employees.txt is refused. With April's file lost as well, `close` closed April a second time, and only then exited with 3.
7. **`export` and `history` print an edited run.** With February's 900.00 changed to 990.00 in closed/, both give the edited figure. Only `preview` and `close` refuse.
8. **A file that's cut short at the end of a line is taken as a correction.** facts.csv without its last two rows reverses Ben, and Ann's bonus. plan.txt without its last line lifts the cap on the match. Both show as adjustments.
9. **A mistyped year in the future is ignored,** as with a raise dated 2062-02-15.
10. **`export` writes a name such as `=1+1` as it is,** and the provider's spreadsheet may run it.

### What was tried
- 1,500 random payrolls of seven runs each, against a separate model with exact fractions. They had random formulas, caps, limits on recovery, edits to the plan, late and deleted facts, and changes of name, including back again. Every export and history total matched, every adjustment had a cause, and none came from a name alone. One payroll was rightly refused for an amount over 64 bits.
- 400 more without names.csv, closed by the build from before that ticket. Today's build printed the same.
- names.csv with a byte-order mark, CRLF, quotes, line breaks in a cell, extra or swapped columns, repeats, chains, look-alikes and control characters.
- Six closes at once (30 times), `close` killed at 80 different moments, a full output, links, files cut short or doubled, and one payroll inside another.
- Very long and deep formulas, and ten years of weekly runs. With 50,000 employees, renaming all of them and adjusting six months took 19 s and 700 MB.
