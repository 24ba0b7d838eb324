// Values with dates: the steps of a rate or of an employee's fact, or the events of one kind.
import time { Date }
import ./calendar { Period }
import ./fraction { Fraction }

// A number, and how the clerk wrote it.
pub data Figure { value: Fraction, written: Text }

pub fn Figure.parse(written: Str) -> Figure? {
  Figure { value: try fraction.parse(written), written }
}

pub data Entry { date: Date, figure: Figure, note: Text = "" }

fn Entry.day(self) -> Int { @date.day_number() }

pub type Timeline { pub readonly entries: List<Entry> = [] }
  claim every i in 0..@entries.size, j in 0..i { @entries[j].day() < @entries[i].day() }

pub fn Timeline.new() -> Timeline { Timeline {} }

// Counts the entries that are dated before a day.
fn Timeline.count_before(self, day: Int) -> Size {
  claim result <= @entries.size
  claim every i in 0..@entries.size { (i < result) == (@entries[i].day() < day) }

  @entries.partition_point(entry => entry.day() < day)
}

// Returns false, and adds nothing, if there's an entry for that date already.
pub fn Timeline.add(edit self, take entry: Entry) -> Bool {
  claim result == every other in old @entries { other.day() != (old entry).day() }
  claim every kept: Entry {
    @entries.has(kept) == ((old @entries).has(kept) or (result and kept == old entry))
  }

  at = @count_before(entry.day())
  if @entries.get(at) is some(next) and next.day() == entry.day() { return false }
  @entries.insert(at, entry)
  true
}

// Returns the entry that's in force on a day, which is the latest that isn't after it.
pub fn Timeline.on(self, date: Date) -> read Entry? {
  claim (result is none) == every entry in @entries { entry.day() > date.day_number() }
  claim if result is some(found) {
    @entries.has(found) and found.day() <= date.day_number() and every entry in @entries {
      entry.day() <= found.day() or entry.day() > date.day_number()
    }
  }

  @entries.get(@count_before(date.day_number() + 1) - 1)
}

pub fn Timeline.during(self, period: Period) -> [Entry] {
  claim result == @entries.filter(
    entry => period.first.day_number() <= entry.day() <= period.last.day_number()
  )

  @entries[@count_before(period.first.day_number())..@count_before(period.last.day_number() + 1)]
}
