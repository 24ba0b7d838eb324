// Reads names.csv, which says which names are one employee.
import ./problem { Problem }
import ./spelling { Spellings }
import ./spreadsheet { cell }

// Today's name for each former one.
pub type Names = Map<Text, Text> where it.all((_, name) => not it.has(name))

// Returns what someone is called today, given any name of theirs.
pub fn Names.today(self, name: Str) -> Str {
  claim if @has(name) { result == self[name] } else { result == name }
  claim not @has(result)

  @get(name) else name
}

// Returns the former names for each of today's that has any.
pub fn Names.formers(self) -> Map<Text, List<Text>> { @keys().group_by(former => self[former]) }

// Returns these names as the spellings that the rows of facts.csv have to keep to.
pub fn Names.spellings(self) -> Spellings {
  var spellings = Spellings.new()
  for former, employee in self {
    spellings.add_from_names_csv(former, employee)
    spellings.add_from_names_csv(employee, employee)
  }

  spellings
}

// What names.csv says, and the first line that each name is on.
pub data NamesFile { names: Names = Map(), first_lines: Map<Text, Int> = Map() }

pub fn parse(text: Str) -> NamesFile {
  var by_former = Map<Text, Text>(), first_lines = Map<Text, Int>(), spellings = Spellings.new()
  var reader = spreadsheet.reader(text, ["employee", "formerly"])
  while spreadsheet.next_row(edit reader) {
    name = cell(reader, "employee")
    former = cell(reader, "formerly")
    {
      if name.is_empty() { fail Problem("the employee is missing") }
      if former.is_empty() { fail Problem("the former name is missing") }
      if by_former.has(name) { fail repeated(name, first_lines[name]) }
      if not first_lines.has(name) { first_lines[name] = reader.line }
      if first_lines.get(former) is some(line) { fail repeated(former, line) }
      first_lines[former] = reader.line
      spellings.add(name, name, reader.line)
      spellings.add(former, name, reader.line)
    } catch e {
      fail e.at("line {reader.line}")
    }

    by_former[former] = name
  }

  NamesFile { names: by_former, first_lines }
}

fn repeated(former: Str, first_line: Int) -> Problem {
  Problem("`{former}` is already on line {first_line}, and a former name can appear only once")
}
