# Reviews

## 2027-01-09, after names.csv (ca0e4be)
No wrong amount, lost data or panic was found. There are two bugs, both in the reasons given for an adjustment.

Each case begins with a copy of example/ in which January to April 2026 have been closed.

### Bugs
**1. When a row leaves names.csv, an adjustment is blamed on facts that didn't change.**
- Input: write names.csv with the row `Ann Lee,Ann`, and close May. Delete names.csv, and preview. facts.csv is never touched.
- Right answer: May's two adjustments say that names.csv no longer joins the names. That's the only change, and NOTES.md's rule 4 has each adjustment say why. The program does give that reason for January to April, if her rows in facts.csv were changed to Ann Lee.
- What it did: the amounts are as NOTES.md says, but names.csv is mentioned nowhere. The clerk is told of a change of salary that never happened, and `close` would keep that for good:

  ```text
  Ann
    Adjustment for period ending 2026-05-31  +900.00   0.00
      - Ann now has facts dated in or before this period
      - salary is 180000, not 0
      - share is 6%, not 3%, for 2026-05-31
  Ann Lee
    Adjustment for period ending 2026-05-31  -900.00   0.00
      - Ann Lee no longer has any facts dated in or before this period
      - salary is 0, not 180000
  ```
- The same happens if the row is changed to `Ann Cole,Ann`, and `Ann Cole,Ann Lee` is forgotten. And after undoing the wrong row `Ben,Ann`, the only cause given for Ben's May is "share is 3%, not 6%", though his own share was always 3%.

**2. A late event of 0 is given as a reason (minor).**
- Input: add `Ann,2026-02-05,bonus,0,` and `Ann,2026-02-06,bonus,10,` to facts.csv, and preview. A late timesheet with days of 0 hours would have such rows.
- Right answer: February's only cause is the bonus on the 6th, since a day with no row already counts as 0.
- What it did: it also printed "bonus on 2026-02-05 is 0, not 0".

### For the owner to decide
README.md or NOTES.md allows each of these, or names the gap. Each was tried, and could hurt someone. All exit with 0 and no warning, unless it says otherwise.
1. **A new hire who has someone's former name changes that person's pay.** With `Ann Lee,Ann` in names.csv, the row `Ann,2026-06-01,salary,30000,hired` cuts Ann Lee's saving from 900.00 to 150.00, and the new Ann gets nothing. There's no adjustment to draw the eye, and an employees.txt that lists Ann Lee and Ben lets it through.
2. **A comma in a value can still be misread.** `Ann,2026-05-01,salary,190,000 raise` is a salary of 190, so her saving is 0.95. `Ann,2026-05-05,bonus,1234,50` is 1234.
3. **A lost names.csv isn't refused** (NOTES.md's first question). Her amounts move between the names again, which the ticket set out to stop. If she's in debt, more than her limit can be taken: with README.md's example of `recover`, renamed in June and the file lost in August, that run took back 600.00 across the two names, against a limit of 300.00.
4. **A former name isn't checked against the closed runs.** With her rows changed to Ann Lee, `Ann Lee,ann` reverses 6200.00 under Ann and pays it again, although the names differ only in case.
5. **A receipt isn't compared with its run.** Close May with README.md's backdated raise, and replace closed/2026-05-31.json with that of a copy closed without it. June pays the 420.00 again.
6. **A broken link at receipts/ counts as no receipts,** though one at names.csv or employees.txt is refused. With April's file lost as well, `close` closed April a second time, and only then exited with 3.
7. **`export` and `history` print an edited run.** With February's 900.00 changed to 990.00 in closed/, both give the edited figure. Only `preview` and `close` refuse.
8. **A file that's cut short at the end of a line is taken as a correction.** facts.csv without its last two rows reverses Ben, and Ann's bonus. plan.txt without its last line lifts the cap on the match. Both show as adjustments.
9. **A mistyped year in the future is ignored,** as with a raise dated 2062-02-15.
10. **`export` writes a name such as `=1+1` as it is,** and the provider's spreadsheet may run it.

### What was tried
- 1,500 random payrolls of seven runs each, against a separate model with exact fractions. They had random formulas, caps, limits on recovery, edits to the plan, late and deleted facts, and changes of name, including back again. Every export and history total matched, every adjustment had a cause, and none came from a name alone. One payroll was rightly refused for an amount over 64 bits.
- 400 more without names.csv, closed by the build from before that ticket. Today's build printed the same.
- names.csv with a byte-order mark, CRLF, quotes, line breaks in a cell, extra or swapped columns, repeats, chains, look-alikes and control characters.
- Six closes at once (30 times), `close` killed at 80 different moments, a full output, links, files cut short or doubled, and one payroll inside another.
- Very long and deep formulas, and ten years of weekly runs. With 50,000 employees, renaming all of them and adjusting six months took 19 s and 700 MB.

## 2027-01-09, a second look (945e953)
There are three new bugs. One pays a person as two employees, and two are in the reasons for an adjustment. No lost data or panic was found. The code hasn't changed since the review above, so all that it lists still stands.

Each case begins with a copy of example/ in which January to April 2026 have been closed, unless it says otherwise.

### Bugs
**1. Some names that differ only in case, or in a ligature or an apostrophe, are paid as two employees.**
- Input: add these rows to facts.csv, and preview.

  ```text
  Ayla Yılmaz,2026-05-01,salary,120000,
  Ayla Yılmaz,2026-05-01,share,10%,
  AYLA YILMAZ,2026-05-20,bonus,5000,
  ```
- Right answer: the third row is refused, as `ANN` would be. NOTES.md says that names which differ only in case, or in the kind of apostrophe, dash or ligature, are two spellings of one employee.
- What it did: it exited with 0, and had two employees, each with their own caps. The bonus was saved at the default 3%, so she gets 1000.00 and 150.00, where one employee would get 1500.00.
- These pairs got through too: `İpek Kaya` and `ipek kaya`, `Νίκος` and `ΝΙΚΟΣ`, `Lætitia` and `Laetitia`, `Lebœuf` and `Leboeuf`, `O'Neil` and `O′Neil` (U+2032), `Ka'eo` and `Kaʻeo` (U+02BB), and `Ann-Lee` and `Ann−Lee` (U+2212).

**2. If a row has the new name before names.csv does, its adjustment gets a false reason.**
- Input: add `Ann Lee,2026-05-01,share,8%,new election` to facts.csv, and close May. That run pays only Ann and Ben, and never mentions Ann Lee. Then write names.csv with the row `Ann Lee,Ann`, and close June.
- Right answer: May's adjustment says "share is 8%, not 6% (new election)". NOTES.md's rule 4 has it say why, and its second question keeps the reason below for someone who "was paid under two names at once".
- What it did: the amount is right, but the share is never mentioned, and the closed run says for good that she was paid as two people. Nothing had ever been paid to Ann Lee.

  ```text
    Adjustment for period ending 2026-05-31  +300.00   0.00
      - Ann Lee was paid as more than one employee
      - saving is 1200.00, not 900.00
  ```

**3. A late fact is left out of the reasons if the amount is capped both before and after (minor).**
- Input: in a fresh copy of example/, replace both contributions with `contribution match = gross * 3% cap 2_000 per year`. Close January to April, change the date of Ann's bonus from 2026-03-20 to 2026-04-20, and preview.
- Right answer: April's +300.00 names the bonus on 2026-04-20. It accounts for 200.00 of that, since April gets only +100.00 if the row is deleted instead.
- What it did: the only cause given for April is "match earlier in the year is 1350.00, not 1650.00". The bonus in April, and April's new gross, are nowhere in the run. It does say that the cap cuts the match from 750.00, but not why that's no longer 450.00.

### For the owner to decide
Each was tried, and could hurt someone. All exit with 0 and no warning, unless it says otherwise.
1. **Ditto marks in the notes swallow rows.** With `Ann,2026-05-05,bonus,500,"` and then `Ben,2026-05-05,bonus,5000,"`, Ben's row is part of Ann's note, as CSV has it. May closes with his saving at 120.00, not 270.00, even with employees.txt.
2. **README.md's way to make a lost run again can pass its own check, and still leave the payroll refused.** Add `Ben,2026-07-01,salary,60000,`, close May to July, and lose May's file. Make it again from a facts.csv that lacks that row, which is easy to overlook as it had no effect in May. Step 3 prints just what the receipt says. `preview` then exits with 1, says that a file has been altered, and points to July, not May.
3. **A `repaid` row can be ignored, in whole or in part.** In README.md's example of someone who has left, a check that's entered after June is closed leaves her owing all 1800.00. If it's entered in time, but a late bonus in that run cuts the debt to 1200.00, nothing shows that she paid 600.00 too much. If it bounces after June is closed, deleting the row doesn't bring the debt back.
4. **Nothing bounds a value.** `Ben,2026-05-01,share,6,` with no `%` has him save 24000.00 of a gross of 4000.00. A salary of `190.000` is 190.
5. **A decimal comma inside `min` or `max` makes two numbers.** `gross * min(4,5%, 6%)` is 5% of gross, and `gross * max(1,5%)` is all of it.
6. **A late fact that only acts through a running total is never named.** With `previous(gross) * 5%`, a late bonus in February adjusts March, which says only that the earlier gross has changed.

### What was tried
- The words of the explanations, in 2,000 random payrolls of ten weekly runs, against a separate model. Their plans were rewritten between runs, with names changing their kind and the year moving. Every figure in about 79,000 lines was true, and each of about 26,000 adjustments had a cause.
- Whether the causes that are given are enough to produce the adjustment. In about 1 in 100 they weren't, which led to bug 3. In 1,000 more payrolls with no caps, they always were. That check skipped any run in which a name changed its kind.
- 400 payrolls that were begun by the first release (2e7e647), carried on by the build from before `recover` (d856c66), and finished by today's. Today's printed the same runs and histories.
- About 55 odd formulas, including words that begin with a keyword, signs, commas and the 64-bit limits. A plan and a list with a byte-order mark and CRLF, and a facts.csv in Windows-1252.
- Odd folder names and arguments, the program's own output as each of its CSV files or redirected into closed/ and receipts/, and 200 closes while facts.csv was being replaced.
- 1,000 employees with 20 years of weekly runs, all adjusted (10 s and 1.7 GB), with five years of daily exchange rates (10 s), and with a year of daily hours in a spreadsheet's long decimals (5 s).
