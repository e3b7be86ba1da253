// How a text is split into words, and which runs of words count as a donor's name.
import text_search
import unicode

// What's between two letters. A `mark`, such as the apostrophe in O'Brien, may end a word or not.
pub type Joint = nothing | mark | space

// A text's letters and digits, with no capitals or accents. There's a joint before each and after
// the last, and the two at the ends are spaces.
pub data Writing { letters: List<Char>, joints: List<Joint> } where joints.size == letters.size + 1

// The name as it's recorded, and then its short form. That's also taken from the name with no marks
// in it, so that Dr J.P. Morgan is found wherever Dr JP Morgan would be.
pub fn spellings_of(name: Str) -> List<Writing> {
  claim result.has(writing_of(name))

  var sides = unicode.split_where(name, char => char is ',' | '，' | '،')
  if sides.size == 2 { sides.reverse() }
  in_order = sides.join(" ")
  unmarked = in_plain_letters(in_order).replace(".", "")

  var all = short_forms(in_order)
  if unmarked != in_order { all.append(short_forms(unmarked)) }
  [writing_of(name)] + all
}

// The name without its titles and initials, both apart and run together.
fn short_forms(name: Str) -> List<Writing> {
  parts = unicode.words(name)
    .map(word => word.split('.').list().filter(it => not is_title_or_initials(it)).join("."))
  apart = writing_of(parts.join(" "))

  // The O of O'Brien isn't an initial, but nor does it make that two words.
  if apart.words().count(word => not is_one_letter(word)) < 2 { return [] }
  [apart, writing_of(parts.join(""))]
}

const titles: List<Text> = ["mr", "mrs", "ms", "miss", "dr", "prof", "rev", "sir"]

// Such as "Dr", "A" or "J-P".
fn is_title_or_initials(part: Str) -> Bool {
  plain = in_plain_letters(part).replace(".", " ")
  unicode.words(plain).all(word => is_one_letter(word) or titles.has(word.lower_ascii()))
}

fn is_one_letter(word: Str) -> Bool {
  unicode.grapheme_count(word) == 1
    and word.chars.list().any(char => kind_of(unicode.category(char)) is :letter)
}

pub fn writing_of(text: Str) -> Writing {
  var letters = List<Char>(), joints = List<Joint>(), joint = Joint.space, previous = Kind.space
  for char in text_search.fold(in_plain_letters(text)).chars {
    kind = kind_of(unicode.category(char))
    if kind is :space {
      joint = :space
    } else if joint is :nothing and (kind != previous or kind is :alone) {
      joint = :mark
    }

    if kind is not :space | :mark {
      letters.push(char)
      joints.push(replace(edit joint, :nothing))
    }

    previous = kind
  }

  joints.push(:space)
  Writing { letters, joints }
}

// Here each mark ends a word.
fn Writing.words(self) -> List<Text> {
  var words = List<Text>()
  for i, letter in @letters {
    if @joints[i] is not :nothing { words.push("") }
    words[words.size - 1].push_char(letter)
  }

  words
}

// Leaves out what's invisible, and writes each letter in its usual form, such as B for a bold 𝐁.
// Each mark or symbol becomes a dot first, or the ™ after a name would join it as two more letters.
fn in_plain_letters(text: Str) -> Text {
  var visible = ""
  for char in text.chars {
    if unicode.is_default_ignorable(char) { continue }
    visible.push_char(match kind_of(unicode.category(char)) {
      :space => ' '
      :mark => '.'
      else => char
    })
  }

  unicode.nfkc(visible)
}

// A word is a run of letters or a run of digits. But the scripts that have no capitals often put no
// space beside a name, so each of their letters and vowel signs is a word alone.
type Kind = letter | digit | alone | space | mark

table kind_of(category: unicode.Category) -> Kind {
  :uppercase_letter or :lowercase_letter or :titlecase_letter => :letter
  :decimal_number => :digit
  :other_letter or :modifier_letter or :nonspacing_mark or :spacing_mark => :alone
  :space_separator or :line_separator or :paragraph_separator or :control => :space
  else            => :mark
}
