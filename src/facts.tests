import ./helpers { date }

fn read(text: Str) -> Facts {
  rules = "periods monthly from 2026-01-01 fact salary event bonus contribution saving = bonus"
  parse(text, plan.parse(rules))
}

// These rows begin on line 2.
fn complaint(rows: Str) -> Text {
  _ = read("employee,date,fact,value\n{rows}") catch e { return e.message }
  "it was accepted"
}

test "a spreadsheet's export is read" {
  facts = read(
    "\u{feff}Date, Employee,Fact,Value,Note,Team\r\n"
      + "2026-03-01,\"Ng, Zoë\",salary, 66000 ,\"raise,\nat last\",Sales\r\n"
      + ",,,,,\r\n"
      + "2019-05-01,\"Ng,  Zoë\",salary,60000,,\r\n"
      + "2026-03-01,Ann,bonus,-5.50,,\r\n"
  )

  expect facts.employees.map((_, employee) => employee.name) == ["Ng, Zoë", "Ann"]
  expect facts.employee("Ng, Zoë").first_day == date("2019-05-01")
  expect facts.employee("ann").first_day is none
  expect facts.rows[0].value == "66000"
  expect facts.rows[0].note == "raise, at last"
}

test "a row that can't be used is refused, with its line" {
  expect complaint(",2026-01-01,salary,1") == "line 2: the employee is missing"
  expect complaint("Ann,1/2/26,salary,1") == "line 2: `1/2/26` isn't a date such as 2026-01-31"
  expect complaint("Ann,2026-01-01,wage,1") == "line 2: the plan has no fact or event called `wage`"
  expect complaint("Ann,2026-01-01,saving,1").ends_with("no fact or event called `saving`")
  expect complaint("Ann,2026-01-01,salary,") == "line 2: `` isn't a number such as 1200, 0.5 or 6%"
  expect complaint("Ann,2026-01-01,salary,60,000").starts_with("line 2: ")
  expect complaint("Ann,2025-12-31,bonus,1")
    == "line 2: this bonus is before the first period, which begins on 2026-01-01"
}

test "a row that's pasted twice, or under another spelling, is refused" {
  expect complaint("Ann,2026-01-01,bonus,1\nAnn,2026-01-01,bonus,1")
    == "line 3: Ann already has a row for bonus on 2026-01-01, so change that one"
  expect complaint("Ann,2026-01-01,bonus,1\nANN,2026-01-02,bonus,1")
    == "line 3: `ANN` is spelled `Ann` in an earlier row"
}

// Taking an empty file for "no employees" would reverse every contribution.
expect read(each("", "Ann,2026-01-01,salary,1")) fails Problem { message }
  and message == "the first row has to name the columns employee, date, fact and value"

test "the end of 60,000 isn't taken for a note" {
  value = each("60,000", "60,000.50")
  expect read("employee,date,fact,value,note\nAnn,2026-01-01,salary,{value}") fails Problem { .. }
  expect read("employee,date,fact,value,note\nAnn,2026-01-01,salary,60,401(k)").rows.size == 1
}

test "nor is it taken for a column of another name, or for a note with a space after it" {
  (column, value) = each(("notes", "204,000"), ("note", "204,000 "))
  expect read("employee,date,fact,value,{column}\nAnn,2026-01-01,salary,{value}") fails Problem {
    ..,
  }
}

// The row is typed by hand, and stops after its value. So if there are as many spare columns as the
// value has commas, it has the right number of cells.
test "a value with a comma is never read as its first part, whatever the columns" {
  spare = each("", ",note", ", Note", ",notes", ",team", ",", ",note,team", ",team,note", ",,")
  sign = each("", "-")
  value = each("1,000", "204,000", "60,000.50", "1,200,000", "1,20,000", "6,5%", "12,50", "60, 000")
  space = each("", " ", "\t")
  expect read(
    "employee,date,fact,value{spare}\nAnn,2026-01-01,salary,{space}{sign}{value}{space}"
  ) fails Problem { .. }
}

test "a value that may have a comma is refused with the way to say that it hasn't" {
  expect read("employee,date,fact,value,team\nAnn,2026-01-01,bonus,40,12") fails Problem { message }
    and message
      == "line 2: `40,12` looks like one value with a comma in it. If it's two cells, write 40.0"
}

test "a number in the next column is fine if the two can't be one value" {
  column = each("note", "team")
  (value, next) = each(("189000", "5%"), ("40.0", "12"), ("6%", "7"), ("500", "4711"), ("5", "-1"))
  expect read(
    "employee,date,fact,value,{column}\nAnn,2026-01-01,salary,{value},{next}"
  ).rows[0].value == value
  expect read("employee,date,fact,value,team\nAnn,2026-01-01,salary,60000,101").rows.size == 1
}

// A name that's pasted from an e-mail often has a no-break space.
test "a second spelling that looks just like the first is refused" {
  expect complaint("Ann Lee,2026-01-01,salary,1\nAnn\u{a0}Lee,2026-01-15,salary,2")
    .starts_with("line 3: ")
}

fn complaint_about_names(first: Str, second: Str) -> Text {
  complaint("\"{first}\",2026-01-01,salary,1\n\"{second}\",2026-01-15,salary,2")
}

fn characters_where(is_wanted: fn(Char) -> Bool) -> List<Char> {
  var found = List<Char>()
  for code in u32(128)..0x11_0000 {
    if Char.of(code) is some(c) and is_wanted(c) { found.push(c) }
  }

  found
}

test "no kind of space, and nothing invisible, makes one employee into two" {
  var disguises = characters_where(c => c.is_space()).map(space => "Ann{space}Lee")
  for unseen in characters_where(c => unicode.is_default_ignorable(c)) {
    disguises += ["{unseen}Ann Lee", "Ann {unseen} Lee", "Ann Le{unseen}e"]
  }

  for name in disguises {
    expect complaint_about_names("Ann Lee", name).starts_with("line 3: ")
  }
}

test "nor does what a word processor makes of a name" {
  retyped = each(
    "Zoë O’Neil-Griffin",
    "Zoë O‘Neil-Griffin",
    "Zoë OʼNeil-Griffin",
    "Zoë O´Neil-Griffin",
    "Zoë O`Neil-Griffin",
    "Zoë O'Neil–Griffin",
    "Zoë O'Neil\u{2011}Griffin",
    "Zoë O'Neil-Gri\u{fb03}n",
    "Zoe\u{308} O'Neil-Griffin",
    "\u{ff3a}oë\u{a0}o’neil—griffin",
  )

  expect complaint_about_names("Zoë O'Neil-Griffin", retyped).starts_with("line 3: ")
  expect complaint_about_names(retyped, "Zoë O'Neil-Griffin").starts_with("line 3: ")
  expect complaint_about_names(retyped, retyped) == "it was accepted"
}

test "names that can be told apart are two employees" {
  (first, second) =
    each(("Ann", "Anne"), ("Zoe", "Zoë"), ("1-12", "11-2"), ("E1", "El"), ("Jo Ann", "Joann"))
  expect complaint_about_names(first, second) == "it was accepted"
}

// The ways in which people write one letter or mark. No two of these are the same to a reader.
table Letter | ways: Str {
  plain_e    | "e E"
  acute_e    | "é É e\u{301}"
  turkish_i  | "i İ ı I i\u{307}"
  acute_i    | "í Í"
  plain_z    | "z Z"
  dotted_z   | "ż Ż"
  ash        | "æ Æ ae Ae AE"
  ethel      | "œ Œ oe Oe OE"
  sharp_s    | "ß ẞ ss SS"
  fl         | "\u{fb02} fl FL"
  alpha      | "α ά Α Ά ἀ ᾶ"
  iota       | "ι ί ϊ ΐ Ι Ί Ϊ"
  sigma      | "σ ς Σ"
  cyrillic_i | "и И"
  short_i    | "й Й"
  apostrophe | "' ` ´ ‘ ’ ‛ ′ \u{2035} ʹ ʻ ʼ ʽ ʾ ʿ ˈ ˊ \u{02cb} ΄ ᾽ ᾿ ՚ ׳ ꞌ Ꞌ \u{1ffd} \u{ff07} \u{ff40}"
  dash       | "- ‐ – — − ⁻ ⁃ ˗ ➖ \u{ff0d}"
}

type Written = List<(Letter, u8, u8)> where 1 <= it.size <= 4

fn Letter.way(self, which: u8) -> Text {
  ways = @ways.split(' ').list()
  ways[which % ways.size]
}

fn is_refused(first: Str, second: Str) -> Bool {
  complaint_about_names(first, second).starts_with("line 3: ")
}

test "a name is one employee's, however each of its letters is written" (letters: Written) {
  first = letters.map(((letter, way, _)) => letter.way(way)).join("")
  second = letters.map(((letter, _, way)) => letter.way(way)).join("")
  expect is_refused(first, second) == (first != second)
}

test "two names are refused just if they differ in how a letter is written, and not in which" {
  (one, other) = (each(Letter.all), each(Letter.all))
  for first in one.ways.split(' ') {
    for second in other.ways.split(' ') {
      expect is_refused("N{first}n", "N{second}n") == (one == other and first != second)
    }
  }
}

test "no change of case, no kind of dash and no Greek accent makes one employee into two" {
  var pairs = List<(Text, Text)>()
  for c in characters_where(c => unicode.is_upper(c) or unicode.is_lower(c)) {
    pairs += [("{c}", unicode.upper("{c}")), ("{c}", unicode.lower("{c}"))]
    if unicode.script(c) is :greek {
      capitals = unicode.nfd(unicode.upper("{c}")).char_list().filter(it => unicode.is_letter(it))
      if unicode.is_letter(c) { pairs.push(("{c}", capitals.map(it => "{it}").join(""))) }
    }
  }

  dashes = unicode.property_ranges("Dash") else panic("that's a property")
  for c in characters_where(c => dashes.chunks(2).any(it => it[0] <= Int(c) <= it[1])) {
    pairs.push(("-", "{c}"))
  }

  expect pairs.filter(
    ((first, second)) => first != second and not is_refused("N{first}n", "N{second}n")
  ) == []
}

test "a list is spaced as the facts are, and its blank lines are counted but ignored" {
  expect parse_roster("\u{feff}Ben\r\n\r\n \t\u{a0}\n  Ng, \t Zoë\u{a0}\nBen\n  Ann ")
      .entry_list()
      .map(entry => (entry.key, entry.value))
    == [("Ben", 1), ("Ng, Zoë", 4), ("Ann", 6)]
  expect parse_roster(each("Ann\nBen\rCy\n", "Ann\nBen\r")) fails Problem { message }
    and message == "line 2: a CR isn't followed by an LF"
}

// These rows begin on line 2.
fn read_renamed(name_rows: Str, rows: Str, roster: Roster? = none) -> Facts {
  rules = plan.parse("periods monthly from 2026-01-01 fact salary contribution saving = 1")
  renamed = names.parse("employee,formerly\n{name_rows}").names
  parse("employee,date,fact,value\n{rows}", rules, roster, renamed)
}

test "rows under any of someone's names are theirs, under today's" {
  (today, former) = each(("Ann Lee", "Ann"), ("McCoy", "Mccoy"))
  rows = "{each(today, former)},2026-01-01,salary,1\n{each(today, former)},2026-02-01,salary,2"
  facts = read_renamed("{today},{former}", rows)
  expect facts.employees.map((_, employee) => employee.name) == [today]
  expect facts.employee(today).timelines["salary"].entries.size == 2
}

test "a row isn't counted twice for being under two names" {
  rows = "Ann Lee,2026-01-01,salary,1\nAnn,2026-01-01,salary,1"
  expect read_renamed("Ann Lee,Ann", rows) fails Problem { message }
    and message == "line 3: Ann Lee already has a row for salary on 2026-01-01, so change that one"
}

test "a name that only looks like one in names.csv isn't a new employee" {
  name = each("ANN", "Ann\u{200b}", "ann lee", "Ann\u{a0}Lee")
  expect read_renamed("Ann Lee,Ann", "{name},2026-01-01,salary,1") fails Problem { message }
    and message.starts_with("line 2: `{name}` looks like a name in names.csv")
}

test "a list has today's name alone, whichever the rows have" {
  rows = "{each("Ann", "Ann Lee")},2026-01-01,salary,1"
  facts = read_renamed("Ann Lee,Ann", rows, parse_roster("Ann Lee"))
  facts.check_has_everyone(parse_roster("Ann Lee"))
  expect read_renamed("Ann Lee,Ann", rows, parse_roster("Ann")) fails Problem { message }
    and message == "line 2: `Ann Lee` isn't in employees.txt"
  expect facts.check_has_everyone(parse_roster("Ann Lee\nAnn")) fails Problem { message }
    and message == "line 2: `Ann` has no rows in facts.csv, since names.csv gives them to `Ann Lee`"
}
