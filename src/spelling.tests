// Which names are refused as second spellings, when they're read from facts.csv.
import ./facts { complaint }

fn complaint_about_names(first: Str, second: Str) -> Text {
  complaint("\"{first}\",2026-01-01,salary,1\n\"{second}\",2026-01-15,salary,2")
}

fn is_refused(first: Str, second: Str) -> Bool {
  complaint_about_names(first, second).starts_with("line 3: ")
}

fn characters_where(is_wanted: fn(Char) -> Bool) -> List<Char> {
  var found = List<Char>()
  for code in u32(128)..0x11_0000 {
    if Char.of(code) is some(c) and is_wanted(c) { found.push(c) }
  }

  found
}

// The ways in which people write one letter or mark. No two of these are the same to a reader.
table Letter | ways: Str {
  plain_e    | "e E"
  acute_e    | "é É e\u{301}"
  turkish_i  | "i İ ı I i\u{307}"
  acute_i    | "í Í"
  plain_z    | "z Z"
  dotted_z   | "ż Ż"
  ash        | "æ Æ ae Ae AE"
  ethel      | "œ Œ oe Oe OE"
  sharp_s    | "ß ẞ ss SS"
  fl         | "\u{fb02} fl FL"
  alpha      | "α ά Α Ά ἀ ᾶ"
  iota       | "ι ί ϊ ΐ Ι Ί Ϊ"
  sigma      | "σ ς Σ"
  cyrillic_i | "и И"
  short_i    | "й Й"
  apostrophe | "' ` ´ ‘ ’ ‛ ′ \u{2035} ʹ ʻ ʼ ʽ ʾ ʿ ˈ ˊ \u{02cb} ΄ ᾽ ᾿ ՚ ׳ ꞌ Ꞌ \u{1ffd} \u{ff07} \u{ff40}"
  dash       | "- ‐ – — − ⁻ ⁃ ˗ ➖ \u{ff0d}"
}

type Written = List<(Letter, u8, u8)> where 1 <= it.size <= 4

fn Letter.way(self, which: u8) -> Text {
  ways = @ways.split(' ').list()
  ways[which % ways.size]
}

// A name that's pasted from an e-mail often has a no-break space.
test "a second spelling that looks just like the first is refused" {
  expect complaint("Ann Lee,2026-01-01,salary,1\nAnn\u{a0}Lee,2026-01-15,salary,2")
    .starts_with("line 3: ")
}

test "no kind of space, and nothing invisible, makes one employee into two" {
  var disguises = characters_where(c => c.is_space()).map(space => "Ann{space}Lee")
  for unseen in characters_where(c => unicode.is_default_ignorable(c)) {
    disguises += ["{unseen}Ann Lee", "Ann {unseen} Lee", "Ann Le{unseen}e"]
  }

  for name in disguises {
    expect complaint_about_names("Ann Lee", name).starts_with("line 3: ")
  }
}

test "nor does what a word processor makes of a name" {
  retyped = each(
    "Zoë O’Neil-Griffin",
    "Zoë O‘Neil-Griffin",
    "Zoë OʼNeil-Griffin",
    "Zoë O´Neil-Griffin",
    "Zoë O`Neil-Griffin",
    "Zoë O'Neil–Griffin",
    "Zoë O'Neil\u{2011}Griffin",
    "Zoë O'Neil-Gri\u{fb03}n",
    "Zoe\u{308} O'Neil-Griffin",
    "\u{ff3a}oë\u{a0}o’neil—griffin",
  )

  expect complaint_about_names("Zoë O'Neil-Griffin", retyped).starts_with("line 3: ")
  expect complaint_about_names(retyped, "Zoë O'Neil-Griffin").starts_with("line 3: ")
  expect complaint_about_names(retyped, retyped) == "it was accepted"
}

test "names that can be told apart are two employees" {
  (first, second) =
    each(("Ann", "Anne"), ("Zoe", "Zoë"), ("1-12", "11-2"), ("E1", "El"), ("Jo Ann", "Joann"))
  expect complaint_about_names(first, second) == "it was accepted"
}

test "a name is one employee's, however each of its letters is written" (letters: Written) {
  first = letters.map(((letter, way, _)) => letter.way(way)).join("")
  second = letters.map(((letter, _, way)) => letter.way(way)).join("")
  expect is_refused(first, second) == (first != second)
}

test "two names are refused just if they differ in how a letter is written, and not in which" {
  (one, other) = (each(Letter.all), each(Letter.all))
  for first in one.ways.split(' ') {
    for second in other.ways.split(' ') {
      expect is_refused("N{first}n", "N{second}n") == (one == other and first != second)
    }
  }
}

test "no change of case, no kind of dash and no Greek accent makes one employee into two" {
  var pairs = List<(Text, Text)>()
  for c in characters_where(c => unicode.is_upper(c) or unicode.is_lower(c)) {
    pairs += [("{c}", unicode.upper("{c}")), ("{c}", unicode.lower("{c}"))]
    if unicode.script(c) is :greek {
      capitals = unicode.nfd(unicode.upper("{c}")).char_list().filter(it => unicode.is_letter(it))
      if unicode.is_letter(c) { pairs.push(("{c}", capitals.map(it => "{it}").join(""))) }
    }
  }

  dashes = unicode.property_ranges("Dash") else panic("that's a property")
  for c in characters_where(c => dashes.chunks(2).any(it => it[0] <= Int(c) <= it[1])) {
    pairs.push(("-", "{c}"))
  }

  expect pairs.filter(
    ((first, second)) => first != second and not is_refused("N{first}n", "N{second}n")
  ) == []
}
