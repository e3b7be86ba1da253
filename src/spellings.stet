// How a text is split into words, and which runs of words count as a donor's name.
import text_search
import unicode

// The name as it's recorded, and then its short form, both apart and run together. Run together, it
// may keep its own punctuation or not, as in #PatO'Brien and #PatOBrien.
pub fn spellings_of(name: Str) -> List<List<Text>> {
  claim result.has(words_in(name))

  parts = short_form(name)
  apart = words_in(parts.join(" "))

  // The O of O'Brien isn't an initial, but nor does it make that two words.
  if apart.count(word => not is_one_letter(word)) < 2 { return [words_in(name)] }
  [words_in(name), apart, words_in(parts.join("")), words_in(apart.join(""))]
}

fn short_form(name: Str) -> List<Text> {
  var sides = unicode.split_where(name, char => char is ',' | '，' | '،')
  if sides.size == 2 { sides.reverse() }
  in_order = sides.join(" ").replace(".", " ")
  unicode.words(in_order).filter(part => not is_title_or_initials(part)).map(part => Text(part))
}

const titles: List<Text> = ["mr", "mrs", "ms", "miss", "dr", "prof", "rev", "sir"]

// Such as "Dr", "A" or "J-P".
fn is_title_or_initials(part: Str) -> Bool {
  plain = in_plain_letters(part)
  unicode.words(plain).all(word => is_one_letter(word) or titles.has(word.lower_ascii()))
}

fn is_one_letter(word: Str) -> Bool {
  unicode.grapheme_count(word) == 1
    and word.chars.list().any(char => kind_of(unicode.category(char)) is :letter)
}

// Capitals, accents and punctuation make no difference.
pub fn words_in(text: Str) -> List<Text> {
  var spaced = "", previous = Kind.gap
  for char in text_search.fold(in_plain_letters(text)).chars {
    kind = kind_of(unicode.category(char))
    if kind != previous or kind is :alone { spaced.push(' ') }
    if kind is not :gap { spaced.push_char(char) }
    previous = kind
  }

  spaced.split(' ').list().filter(word => not word.is_empty()).map(word => Text(word))
}

// Leaves out what's invisible, and writes each letter in its usual form, such as B for a bold 𝐁.
// Symbols become spaces first, or the ™ after a name would join it as two more letters.
fn in_plain_letters(text: Str) -> Text {
  var visible = ""
  for char in text.chars {
    if unicode.is_default_ignorable(char) { continue }
    visible.push_char(if kind_of(unicode.category(char)) is :gap { ' ' } else { char })
  }

  unicode.nfkc(visible)
}

// A word is a run of letters or a run of digits. But the scripts that have no capitals often put no
// space beside a name, so each of their letters and vowel signs is a word alone.
type Kind = letter | digit | alone | gap

table kind_of(category: unicode.Category) -> Kind {
  :uppercase_letter or :lowercase_letter or :titlecase_letter => :letter
  :decimal_number => :digit
  :other_letter or :modifier_letter or :nonspacing_mark or :spacing_mark => :alone
  else            => :gap
}
