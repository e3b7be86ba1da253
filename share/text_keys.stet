// The three rules for when two texts count as the same, which is when they have the same key. They
// differ on purpose. Finding a donor's name inside a text is another job, in src/spellings.stet.
import unicode

// For what a project's results are called, so that "Wells" are added up with "wells". It ignores
// capitals, and spaces at either end.
pub fn results_key(plural: Str) -> Text { unicode.name_key(plural) }

// For gifts' references, and for the donors' names and the headings in an imported file. It ignores
// capitals, extra spaces and the kind of space.
pub fn identifier_key(text: Str) -> Text { unicode.name_key(unicode.words(text).join(" ")) }

// For places, purposes and projects' titles. It ignores capitals, extra spaces, the kind of space,
// invisible characters and the kind of apostrophe. Saved payments are checked by this as a new
// build starts, so a change to it mustn't tell apart two texts that were the same.
pub fn label_key(text: Str) -> Text {
  var visible = ""
  for char in unicode.name_key(text).chars {
    if not is_invisible(char) {
      visible.push_char(if is_apostrophe(char) { '\'' } else { char })
    }
  }

  // An invisible character may have stood between a letter and its accent.
  unicode.nfc(unicode.words(visible).join(" "))
}

// The control characters that are left out here are kinds of space, such as a tab.
fn is_invisible(char: Char) -> Bool {
  unicode.is_default_ignorable(char)
    or char is '\u{0}'..='\u{8}' | '\u{e}'..='\u{1f}' | '\u{7f}'..='\u{84}' | '\u{86}'..='\u{9f}'
}

fn is_apostrophe(char: Char) -> Bool {
  char is '’' | '‘' | '‛' | 'ʼ' | 'ʻ' | 'ʽ' | '′' | '´' | '`' | '\u{ff07}'
}
