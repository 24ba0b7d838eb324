// Decides which reasons an adjustment is given. It takes a period from what was paid to what's due
// in up to three steps, and each step that changes a contribution is a reason:
//
// 1. Parting: names.csv no longer joins two names, so each has only its own rows.
// 2. Joining: names.csv makes one employee of several that were paid.
// 3. News: the facts or the plan aren't what they were in the last run.
//
// Nearly always, news is the only step. regrouping.tests has the tests of the other two.
import time { Date }
import ./calendar { Period, in_order }
import ./explain
import ./facts { Employee }
import ./influence { Version }
import ./inputs { Inputs }
import ./money { Money }
import ./plan { Plan }
import ./regrouping { Predecessor }
import ./sheet { Sheet }

type Reason = parting | joining | news(since: Version)

// One of today's employees over the closed periods, as they are now and as the last run had them.
pub type Comparison {
  plan: read Plan,
  employee: Employee,
  sheets: List<Sheet>,
  old_plan: read Plan,
  past: Past,
  paid_as: PaidAs,
}

// All of the employee's old rows, taken as one employee's, and what the old plan gives for them.
type Past = worked_out(Employee, List<Sheet>) | unworkable

type PaidAs = one_employee | several(List<Predecessor>)

pub fn Comparison.new(
  name: Str,
  now: Inputs,
  old_plan: Plan,
  take predecessors: List<Predecessor>,
  periods: [Period],
) -> Comparison {
  proved require in_order(periods)

  employee = now.facts.employee(name)
  sheets = sheet.calculate(now.plan, employee, periods)
  past = past_of(name, old_plan, predecessors, periods)
  is_paid_twice = predecessors.count(it => it.has_paid_name) > 1
  paid_as: PaidAs = if is_paid_twice { :several(predecessors) } else { :one_employee }
  Comparison { plan: now.plan, employee, sheets, old_plan, past, paid_as }
}

fn past_of(name: Str, old_plan: Plan, predecessors: [Predecessor], periods: [Period]) -> Past {
  proved require in_order(periods)

  if predecessors is [only] {
    return :worked_out(only.employee, only.sheets else return :unworkable)
  }

  joined = Employee.joined(name, predecessors.map(it => it.employee))
  sheets = regrouping.old_sheets(old_plan, joined, periods) else return :unworkable
  :worked_out(joined, sheets)
}

// Returns the lines that explain a period's adjustment. `changes` has the adjustment to each
// contribution that has one.
pub fn Comparison.explain(self, period_end: Date, changes: Map<Text, Money>) -> List<Text> {
  at = @sheets.find_where(it => it.period.last == period_end)
    else panic("only the plan's periods are paid or due")
  now = Version { plan: @plan, employee: @employee, sheets: @sheets[..at + 1] }
  reasons = @reasons(now, at, changes)

  // With news alone, the old sheet is what was paid, so each amount can be compared with that.
  if reasons is [:news(was)] { return explain.news_and_amounts(was, now) }

  causes = reasons.flat_map(reason => words_for(reason, now))
  causes + explain.changes_from_paid(now, changes)
}

fn words_for(reason: Reason, now: Version) -> List<Text> {
  match reason {
    :parting => ["names.csv no longer joins two names that the last run counted as one employee"]
    :joining => ["{now.employee.name} was paid as more than one employee"]
    :news(was) => explain.causes(was, now, influence.trace(was, now))
  }
}

fn Comparison.reasons(self, now: Version, at: Size, changes: Map<Text, Money>) -> List<Reason> {
  // One that has left the plan, and was never paid, only counts if there are old sheets to compare.
  var contributions = @plan.contributions() + changes.keys()
  if @past is :worked_out(..) { contributions += @old_plan.contributions() }

  due = contributions.map(it => now.contribution(it))
  paid = contributions.map(it => money.subtract(now.contribution(it), changes.get(it) else 0))
  match @past {
    // Nothing shows what the news did, so the whole adjustment is put down to the names.
    :unworkable => @reasons_from_names(contributions, at, paid, before_news: due)
    :worked_out(employee, sheets) => {
      was = Version { plan: @old_plan, employee, sheets: sheets[..at + 1] }
      before_news = contributions.map(it => was.contribution(it))
      var found = @reasons_from_names(contributions, at, paid, before_news)
      if before_news != due { found.push(:news(was)) }
      found
    }
  }
}

// Says why the old facts don't give what was paid, if they don't. Each list has an amount for each
// of the contributions.
fn Comparison.reasons_from_names(
  self,
  contributions: [Text],
  at: Size,
  paid: [Money],
  before_news: [Money],
) -> List<Reason> {
  from self

  before_joining = match @paid_as {
    :one_employee => copy before_news
    :several(predecessors) => {
      totals = added_up(predecessors, @old_plan.contributions(), at)
      contributions.map(it => totals.get(it) else 0)
    }
  }

  // A parting and a joining that cancel out aren't worth mentioning.
  if paid == before_news { return [] }

  var found = List<Reason>()
  if paid != before_joining { found.push(:parting) }
  if before_joining != before_news { found.push(:joining) }
  found
}

// What the old plan gives these as separate employees, in one period. One whose rows make no sense
// gets nothing.
fn added_up(predecessors: [Predecessor], contributions: [Text], at: Size) -> Map<Text, Money> {
  var totals = Map<Text, Money>()
  for predecessor in predecessors {
    sheets = predecessor.sheets else continue
    for name in contributions {
      totals[name] = money.add(totals.get(name) else 0, sheets[at].amounts[name])
    }
  }

  totals
}
