// Which names are one employee: those that names.csv joins, and never two that only look alike.
import unicode
import ./problem { Problem }
import ./spreadsheet { cell }

// Today's name for each former one.
pub type Names = Map<Text, Text> where it.all((_, name) => not it.has(name))

// Returns what someone is called today, given any name of theirs.
pub fn Names.today(self, name: Str) -> Str {
  claim if @has(name) { result == self[name] } else { result == name }
  claim not @has(result)

  @get(name) else name
}

// Returns the former names for each of today's that has any.
pub fn Names.formers(self) -> Map<Text, List<Text>> { @keys().group_by(former => self[former]) }

// What names.csv says, and the first line that each name is on.
pub data NamesFile { names: Names = Map(), first_lines: Map<Text, Int> = Map() }

pub fn parse(text: Str) -> NamesFile {
  var by_former = Map<Text, Text>(), first_lines = Map<Text, Int>(), spellings = Spellings {}
  var reader = spreadsheet.reader(text, ["employee", "formerly"])
  while spreadsheet.next_row(edit reader) {
    name = cell(reader, "employee")
    former = cell(reader, "formerly")
    {
      if name.is_empty() { fail Problem("the employee is missing") }
      if former.is_empty() { fail Problem("the former name is missing") }
      if by_former.has(name) { fail repeated(name, first_lines[name]) }
      if not first_lines.has(name) { first_lines[name] = reader.line }
      if first_lines.get(former) is some(line) { fail repeated(former, line) }
      first_lines[former] = reader.line
      spellings.add(name, name, reader.line)
      spellings.add(former, name, reader.line)
    } catch e {
      fail e.at("line {reader.line}")
    }

    by_former[former] = name
  }

  NamesFile { names: by_former, first_lines }
}

fn repeated(former: Str, first_line: Int) -> Problem {
  Problem("`{former}` is already on line {first_line}, and a former name can appear only once")
}

// The names that have been read so far.
pub type Spellings {
  seen: Map<Text, Spelling> = Map(),  // By their `appearance`.
  accepted: Set<Text> = Set(),        // So that a name with many rows is only checked once.
}

// Whose name it is, and its first line in the file that's being read, unless it's from names.csv.
type Spelling { employee: Text, line: Int? }

pub fn Names.spellings(self) -> Spellings {
  var seen = Map<Text, Spelling>()
  for former, employee in self {
    seen[appearance(former)] = Spelling { employee, line: none }
    seen[appearance(employee)] = Spelling { employee, line: none }
  }

  Spellings { seen }
}

// Refuses a name that looks like someone else's. `employee` is what its owner is called today.
pub fn Spellings.add(edit self, name: Str, employee: Str, line: Int) {
  if @accepted.has(name) { return }
  first = @seen.get_or_insert(appearance(name), Spelling { employee, line })
  if first.employee != employee {
    other = if first.line is some(it) { "the name on line {it}" } else { "a name in names.csv" }
    fail Problem("`{name}` looks like {other} but is typed differently, so copy it from there")
  }

  @accepted.add(name)
}

// Leaves out of a name what a reader wouldn't notice, or would take for the same name.
pub fn appearance(name: Str) -> Text {
  // NFKC would split some apostrophes into a space and an accent, and it turns other characters
  // into ones that need replacing. So they're replaced both before it and after.
  folded = unicode.name_key(unicode.nfkc(with_plain_characters(name)))
  plain = without_marks_of_case(with_plain_characters(unicode.nfd(folded)))
  unicode.words(plain).join(" ")
}

// Quotation marks, primes, lone accents, and letters such as the Hawaiian ʻokina.
const apostrophes = "‘’‛′\u{2035}ʹ`´ˊ\u{2cb}ˈ΄᾽᾿\u{1ffd}ʻʼʽʾʿꞌ\u{55a}\u{5f3}"

// Minus signs, and others that Unicode doesn't class as dash punctuation.
const other_dashes = "−˗➖⁃⁓"

fn with_plain_characters(name: Str) -> Text {
  var plain = ""
  for c in name.chars {
    match c {
      'æ' => plain.add("ae")
      'œ' => plain.add("oe")
      'ı' => plain.add("i")  // In Turkish, its capital is I.
      _ if apostrophes.chars.has(c) => plain.add("'")
      _ if unicode.category(c) is :dash_punctuation or other_dashes.chars.has(c) => plain.add("-")
      _ if unicode.is_default_ignorable(c) => {}
      else => plain.push_char(c)
    }
  }

  plain
}

// Drops the marks that come and go with capitals: the dot of the Turkish İ, and Greek accents. The
// name has to be in lower case and in NFD.
fn without_marks_of_case(name: Str) -> Text {
  var plain = "", letter: Char = ' '
  for c in name.chars {
    if unicode.category(c) is not :nonspacing_mark {
      letter = c
    } else if (letter == 'i' and c == '\u{307}') or unicode.script(letter) is :greek {
      continue
    }

    plain.push_char(c)
  }

  plain
}
