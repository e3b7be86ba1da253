import fields
import unicode
import ./records { Name, Prose }
import ./reports { ReportPage }
import ./samples { wells }

fn donors_named(names: [(Str, Name)]) -> Set<Named> {
  Set.of(names.map(((donor_id, name)) => Named { donor_id, name }))
}

fn only_for_ann(statement: Statement) -> Map<Text, Statement> {
  Map.of([statement], it => (Text("ann"), copy it))
}

// Whether Ann's draft is held back, when its project has this story.
fn is_held_back(story: Prose = "", letter: Str = "") -> Bool {
  donors = donors_named([("ann", "Ann Abara"), ("bo", "Bö Berg"), ("x", "?")])
  project = ProjectDetails { ..wells(), story }
  line = ProjectLine {
    project: Frozen.of(project),
    paid: 1,
    numbers: [],
    left_over: 1,
    newly_paid: 1,
    newly_credited: 0,
  }

  drafts = only_for_ann(Statement { donor_name: "Ann Abara", projects: [line] })
  not matches_in(drafts, donors, letter, Set()).is_empty()
}

test "another donor's whole name is found, however it's written" {
  text = each("Bö Berg", "Thanks to BO BERG!", "(bo\n berg’s well)", "Ann Abara and Bo-Berg")
  expect is_held_back(story: text) and is_held_back(letter: text)
}

test "a name is found when it was pasted in with an invisible character, or in bold" {
  text = each("Bo Be\u{200b}rg", "Bo Be\u{2060}rg", "𝐁𝐨 𝐁𝐞𝐫𝐠")
  expect is_held_back(story: text) and is_held_back(letter: text)
}

test "the reader's own name, or part of another's, is let through" {
  text = each("", "Thanks to Ann Abara", "Bo", "Bo Bergman", "Jumbo Berg", "Berg Bo", "Why?")
  expect not is_held_back(story: text, letter: text)
}

test "a donor is sent their own name, unless it has a different donor's name in it" {
  other: Name = each("Mary Ann Abara", "Ann Abara", "MARY ANN ABARA", "Dr Mary Ann Abara")
  donors = donors_named([("ann", "Mary Ann Abara"), ("bo", other)])
  draft = Statement { donor_name: "Mary Ann Abara" }
  expect matches_in(only_for_ann(draft), donors, "", Set()).is_empty()
    == (other == "Mary Ann Abara")
}

// ## Every way of writing

// Whether Ann can't be sent this letter while another donor has this name.
fn is_found(name: Name, letter: Str) -> Bool {
  donors = donors_named([("other", name)])
  not matches_in(only_for_ann(Statement { donor_name: "Ann Abara" }), donors, letter, Set())
    .is_empty()
}

fn characters_where(is_wanted: fn(Char) -> Bool) -> List<Char> {
  var found = List<Char>()
  for code in 0..=0x10ffff {
    if Char.of(u32(code)) is some(char) and is_wanted(char) { found.push(char) }
  }

  found
}

// The Thai and the Hindi each have two vowel signs, which are part of the spelling.
const alphabets_with_no_capitals: List<Text> = [
  "王小明", "やまダ", "김민숙", "สมีู", "रनाी", "דול", "محل",
]

type Spelling = List<u8> where 1 <= it.size <= 3

fn spelled(alphabet: Str, spelling: [u8]) -> Text {
  letters = alphabet.chars.list()
  spelling.map(i => "{letters[Int(i) % letters.size]}").join("")
}

test "in a script with no capitals, a name is found just where its letters are" (
  parts: (Spelling, Spelling, Spelling),
  other: Spelling,
) {
  for alphabet in alphabets_with_no_capitals {
    letter = spelled(alphabet, parts.0 + parts.1 + parts.2)
    for spelling in [parts.1, other] {
      name = spelled(alphabet, spelling + parts.2)
      expect is_found(name, letter) == letter.contains(name)
    }
  }
}

test "only a letter that has a capital form can make a name part of a longer word" {
  set_time_limit(2m)
  neighbors = characters_where(char => {
    unicode.category(char) is :other_letter | :decimal_number | :letter_number | :other_symbol
      and not unicode.is_lower(char)
  })

  expect neighbors.filter(it => not is_found("Bo Berg", "{it}Bo Berg{it}")).first() is none
}

test "no invisible character hides a name, in a text or in the donor's record" {
  for it in characters_where(unicode.is_default_ignorable) {
    expect is_found("Bo Berg", "Bo Be{it}rg") and is_found("B{it}o Berg", "Bo Berg")
  }
}

test "a name is found in every form that Unicode counts as the same letters" {
  set_time_limit(2m)
  for it in characters_where(unicode.is_letter) {
    name = "B{it}o Berg"
    for other in [unicode.nfd(name), unicode.nfkc(name)] {
      if other != name { expect is_found(name, other) and is_found(other, name) }
    }
  }
}

// ## Every way of recording a name

const name_parts: List<Text> = ["Bo", "Berg", "Åsa", "O’Brien", "Min-A", "Drew", "Missy", "Иван"]

const trimmings: List<Text> = [
  "Mr", "Mrs.", "MS", "Miss", "dr.", "Prof.Dr.", "(Rev)", "Sir", "A", "é.", "Æ.", "J.R.", "J.-P.",
  "Ж.",
]

type NamePart = Int where 0 <= it < name_parts.size
type Trimming = Int where 0 <= it < trimmings.size

// The words of a name, each of which may be recorded with a title or an initial before it.
type Recording = List<(Trimming?, NamePart)> where 2 <= it.size <= 4

test "whatever titles, initials and order a name is recorded with, the bare name is found" (
  recording: Recording,
) {
  bare = recording.map(((_, part)) => name_parts[part])
  full = recording.map(((trimming, part)) => {
    "{trimming.map(i => trimmings[i]) else ""} {name_parts[part]}"
  })

  for at in 0..full.size {
    name = if at == 0 { full.join(" ") } else { "{full[at..].join(" ")},{full[..at].join(" ")}" }
    expect is_found(name, "Thank you, {name}!")
    expect is_found(name, "The {bare.join(" ")} well") and is_found(name, "#{bare.join("")}")
    expect not is_found(name, bare[1..].join(" ")) and not is_found(name, "#{bare.join("")}s")
  }
}

test "a script with no capitals has titles and commas, but no initials" {
  expect is_found("Dr 王 小明", "感谢王小明先生") and not is_found("Dr 王 小明", "小明")
  expect is_found("لوي، داود", "داود لوي") and is_found("Berg，Bo", "Bo Berg")
}

test "nothing else is guessed from a name" {
  (name, letter) = each(
    ("Dr Berg", "The Berg well"),
    ("B. Berg", "The Berg well"),
    ("Dr O'Brien", "The O'Brien well"),
    ("Dr Berg", "#DrBerg"),
    ("Berg, Bo, Jr", "Bo Berg, or Bo Jr Berg"),
    ("Lord Bo Berg", "Bo Berg"),
    ("Bo Anders Berg", "Bo Berg"),
    ("Bo Berg", "Bo A. Berg"),
    ("Bo Berg", "#ThanksBoBerg"),
    ("Mr A.", "A well"),
    ("JP Morgan", "J. P. Morgan"),
    ("Bo Anders Berg", "BoAnders Berg"),
    ("Bo Berg", "Bo Be\u{a0}rg, or Bo Be,\nrg"),
  )

  expect not is_found(name, letter)
}

// ## Punctuation inside a word

test "punctuation inside a word doesn't hide a name" {
  (name, letter) = each(
    ("I.B.M.", "IBM"),
    ("IBM", "I.B.M."),
    ("Mary-Jane Smith", "MaryJane Smith"),
    ("Dr Pat O'Brien", "Pat OBrien's well"),
    ("Dr Pat OʼBrien", "Pat OBrien"),
    ("Dr Mary-Jane O'Brien", "Mary Jane OBrien"),
    ("Dr.St.John Smith", "StJohn Smith"),
    ("Bo Berg", "Bo Berg's well"),
    ("Bo Berg", "Thanks.Bo Berg"),
  )

  expect is_found(name, letter)
}

test "a name still begins and ends where a word does" {
  expect not is_found("Bo Berg", "Bo Bergs") and not is_found("Ann Lee", "Joann Lee")
}

test "no mark of punctuation hides a name, in a text, a record or its short form" {
  set_time_limit(2m)
  for it in characters_where(char => unicode.category(char).label.starts_with("P")) {
    expect is_found("Bo Berg", "Bo Be{it}rg") and is_found("B{it}o Berg", "Bo Berg")
    if it is not ',' | '，' | '،' { expect is_found("Dr B{it}o Be{it}rg", "Bo B{it}erg") }
  }
}

const marks: List<Text> = ["'", "’", ".", "-", "/", ".-"]

type Mark = Int where 0 <= it < marks.size
type Marking = List<Mark?> where 1 <= it.size <= 5

// Goes round the marking, putting each mark in the next place that's between two letters.
fn marked(text: Str, marking: Marking) -> Text {
  var written = "", previous = ' ', place = 0
  for char in text.chars {
    if unicode.is_letter(previous) and unicode.is_letter(char) {
      if marking[place % marking.size] is some(mark) { written.add(marks[mark]) }
      place += 1
    }

    written.push_char(char)
    previous = char
  }

  written
}

test "a name that's found is still found with any punctuation inside its words or the text's" (
  in_name: Marking,
  in_letter: Marking,
) {
  for (name, letter) in [
    ("IBM", "Thanks to IBM"),
    ("Dr JP Morgan", "The JP Morgan well"),
    ("Berg, Miss Åsa B", "Thank you, Asa Berg!"),
    ("Prof Bo A Berg", "#BoBerg"),
    ("Dr Иван Berg", "ИВАН BERG"),
  ] {
    expect is_found(marked(name, in_name), marked(letter, in_letter))
  }
}

type Syllable = ab | ba
type Between = nothing | mark | space
type Phrase = List<(Between, Syllable)> where 1 <= it.size <= 6

fn written(phrase: [(Between, Syllable)]) -> Text {
  var text = ""
  for (between, syllable) in phrase {
    text.add(["", "'", " "][Int(between)])
    text.add(syllable.name)
  }

  text
}

// Each way to read the text as words, where a mark may be a space or may not be there at all.
fn readings(text: Str) -> List<Text> {
  (before, some(after)) = text.cut('\'') else return [text.words().list().join(" ")]
  readings("{before} {after}") + readings("{before}{after}")
}

test "a name is found just where some way of reading the marks gives its words" (
  phrase: Phrase,
  spacing: [Between; 3],
) {
  letter = written(phrase)
  for at in 0..phrase.size {
    for size in 1..=min(3, phrase.size - at) {
      name = written(List.filled_by(size, i => (spacing[i], phrase[at + i].1)))
      spellings = readings(name) + readings(name.replace(" ", ""))
      expect is_found(name, letter)
        == readings(letter).any(words => spellings.any(it => " {words} ".contains(" {it} ")))
    }
  }
}

// ## Every text that a donor is sent

data Sent { page: ReportPage }
Sent is fields.Fields

// Gives each field a harmless value, and each list one item. It goes by the type, so it also finds
// the fields that are added later.
fn filled_in_page() -> Map<Text, Text> {
  var typed = Map<Text, Text>()
  loop {
    field = fields.inspect<Sent>(typed)
        .first_where(it => { it.kind is not :record and not typed.has(it.name) })
      else return typed

    typed[field.name] = match field.kind {
      :text => "words"
      :date => "2026-01-01"
      :moment => "2026-01-01T00:00:00Z"
      :choice(names) => names[0]
      else => "1"
    }
  }
}

fn is_page_held_back(typed: Map<Text, Text>) -> Bool {
  shown = fields.read<Sent>(typed)?.page.shown else panic("every field was filled in")
  donors = donors_named([("ann", "Ann Abara"), ("bo", "Bo Berg")])
  not matches_in(only_for_ann(shown.statement), donors, shown.letter, Set()).is_empty()
}

test "every text that a donor is sent is searched" {
  harmless = filled_in_page()
  expect not is_page_held_back(harmless)

  texts = fields.inspect<Sent>(harmless).filter(it => it.kind is :text).map(it => it.name)
  expect texts.has("page.shown.statement.gifts.0.details.restriction.purpose")
  unsearched = texts.filter(name => {
    var typed = copy harmless
    typed[name] = "For Bo Berg"
    not is_page_held_back(typed)
  })

  expect unsearched == []
}

test "no two texts are read as one, so a name has to be in one of them" {
  harmless = filled_in_page()
  texts = fields.inspect<Sent>(harmless).filter(it => it.kind is :text).map(it => it.name)
  for first in texts {
    run_together = texts.filter(second => {
      var typed = copy harmless
      typed[first] = "Bo"
      typed[second] = "Berg"
      is_page_held_back(typed)
    })

    expect run_together == []
  }
}
