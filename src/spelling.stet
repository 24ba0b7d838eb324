// Refuses a second spelling of a name, which would be paid as another employee. There are two
// checks, and a row of facts.csv that would fail both gets the message of the first:
//
// 1. `check_case` refuses little more than a change of case from an earlier row. It applies to the
//    rows that closed runs saved too, so it can't be made stricter.
// 2. `Spellings.add` refuses any name with the `appearance` of someone else's, in facts.csv or in
//    names.csv. It's never applied to a closed run, which may hold two such spellings, and has to
//    be read for one of them to be reversed.
import unicode
import ./problem { Problem }

// Where the first spelling of a name is.
type First = earlier_row(spelled: Text) | line(Int) | names_csv

// Two spellings that only look alike may print the same, so the first isn't quoted for those.
fn refusal(name: Str, first: First) -> Problem {
  advice = "but is typed differently, so copy it from there"
  Problem(match first {
    :earlier_row(spelled) => "`{name}` is spelled `{spelled}` in an earlier row"
    :line(line) => "`{name}` looks like the name on line {line} {advice}"
    :names_csv => "`{name}` looks like a name in names.csv {advice}"
  })
}

// `first` is the name in the earliest row that has the same `unicode.name_key`.
pub fn check_case(name: Str, first: Str) {
  claim succeeds == (name == first)

  if name != first { fail refusal(name, :earlier_row(first)) }
}

// The names that have been read so far.
pub type Spellings {
  seen: Map<Text, Seen> = Map(),  // By their `appearance`.
  accepted: Set<Text> = Set(),    // So that a name with many rows is only checked once.
}

// `employee` is what the name's owner is called today.
type Seen { employee: Text, first: First }

pub fn Spellings.new() -> Spellings { Spellings {} }

// The name isn't checked, since that was done as names.csv was read.
pub fn Spellings.add_from_names_csv(edit self, name: Str, employee: Str) {
  @seen[appearance(name)] = Seen { employee, first: :names_csv }
}

// Refuses a name that looks like someone else's. `employee` is what its owner is called today.
pub fn Spellings.add(edit self, name: Str, employee: Str, line: Int) {
  if @accepted.has(name) { return }
  seen = @seen.get_or_insert(appearance(name), Seen { employee, first: :line(line) })
  if seen.employee != employee { fail refusal(name, seen.first) }

  @accepted.add(name)
}

// Leaves out of a name what a reader wouldn't notice, or would take for the same name.
pub fn appearance(name: Str) -> Text {
  // NFKC would split some apostrophes into a space and an accent, and it turns other characters
  // into ones that need replacing. So they're replaced both before it and after.
  folded = unicode.name_key(unicode.nfkc(with_plain_characters(name)))
  plain = without_marks_of_case(with_plain_characters(unicode.nfd(folded)))
  unicode.words(plain).join(" ")
}

// Quotation marks, primes, lone accents, and letters such as the Hawaiian ʻokina.
const apostrophes = "‘’‛′\u{2035}ʹ`´ˊ\u{2cb}ˈ΄᾽᾿\u{1ffd}ʻʼʽʾʿꞌ\u{55a}\u{5f3}"

// Minus signs, and others that Unicode doesn't class as dash punctuation.
const other_dashes = "−˗➖⁃⁓"

fn with_plain_characters(name: Str) -> Text {
  var plain = ""
  for c in name.chars {
    match c {
      'æ' => plain.add("ae")
      'œ' => plain.add("oe")
      'ı' => plain.add("i")  // In Turkish, its capital is I.
      _ if apostrophes.chars.has(c) => plain.add("'")
      _ if unicode.category(c) is :dash_punctuation or other_dashes.chars.has(c) => plain.add("-")
      _ if unicode.is_default_ignorable(c) => {}
      else => plain.push_char(c)
    }
  }

  plain
}

// Drops the marks that come and go with capitals: the dot of the Turkish İ, and Greek accents. The
// name has to be in lower case and in NFD.
fn without_marks_of_case(name: Str) -> Text {
  var plain = "", letter: Char = ' '
  for c in name.chars {
    if unicode.category(c) is not :nonspacing_mark {
      letter = c
    } else if (letter == 'i' and c == '\u{307}') or unicode.script(letter) is :greek {
      continue
    }

    plain.push_char(c)
  }

  plain
}
