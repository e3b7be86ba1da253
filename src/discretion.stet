// Finds another donor's name in a report. Every text in one is searched, apart from the reader's
// own name, which John Smith Jr. has to be sent even if John Smith is a donor too.
import text_search
import unicode
import ./records { DonorDetails, GiftDetails, ProjectDetails, Restriction, Work }
import ./statements { GiftLine, ProjectLine, Statement }

// Returns why these drafts can't be released, if they can't. Both maps are by donor id.
pub fn objection(
  drafts: Map<Text, Statement>,
  donors: Map<Text, DonorDetails>,
  letter: Str,
) -> Text? {
  claim (result is none) == are_discreet(drafts, donors, letter)

  var finder = NameFinder(donors)
  for reader_id, draft in drafts {
    invariant finder.is_for(donors)

    Statement { donor_name, gifts, projects } = draft
    if finder.other_than(reader_id, letter) is some(name) {
      return "The letter names the donor {name}, whom other donors mustn't learn of. Reword it."
    }

    for done, line in gifts {
      invariant every it in gifts[..done] { is_safe_gift(it, reader_id, donors) }

      if finder.in_any(reader_id, gift_wording(line)) is some(name) {
        return "The gift from {donor_name} on {line.details.received} has a restriction that names the donor {name}, whom other donors mustn't learn of. Reword it, or record the donor under a fuller name."
      }
    }

    for done, line in projects {
      invariant every it in projects[..done] { is_safe_project(it, reader_id, donors) }

      if finder.in_any(reader_id, project_wording(line)) is some(name) {
        return "The project “{line.project.title}” names the donor {name}, whom other donors mustn't learn of. Reword it, or record the donor under a fuller name."
      }
    }
  }

  none
}

// These two list every field, so a new one won't compile until it's added here.
fn gift_wording(line: GiftLine) -> List<Text> {
  GiftLine { details, spent: _ } = line
  GiftDetails { restriction, amount: _, received: _ } = details
  Restriction { place, purpose } = restriction
  ["{purpose else ""}", "{place else ""}"]
}

fn project_wording(line: ProjectLine) -> List<Text> {
  ProjectLine { project, paid: _, numbers: _, left_over: _, newly_paid: _, newly_credited: _ } =
    line
  ProjectDetails { title, story, work, finished: _ } = project
  Work { place, purpose, singular, plural, cost: _, results: _ } = work
  [title, story, purpose, place, singular, plural]
}

data Named { donor_id: Text, name: Text, words: List<Text> }

type NameFinder {
  by_first_word: Map<Text, List<Named>> = Map(),
  found_in: Map<Text, List<Named>> = Map(),  // Many drafts have the same text, which is read once.
}

fn NameFinder.new(donors: Map<Text, DonorDetails>) -> NameFinder {
  claim result.is_for(donors)

  var finder = NameFinder {}
  for donor_id, donor in donors {
    invariant finder.lists_only(donors) and finder.found_in.is_empty()
    invariant every id, it in donors { _rest.has(id) or finder.lists(id, it.name) }

    words = words_in(donor.name)
    first = words.first() else continue
    finder.by_first_word.get_or_insert(first, []).push(Named { donor_id, name: donor.name, words })
  }

  finder
}

fn NameFinder.in_any(edit self, reader_id: Str, texts: [Text]) -> Text? {
  claim every donors: Map<Text, DonorDetails> {
    if (old self).is_for(donors) {
      @is_for(donors) and (result is none) == are_safe(texts, reader_id, donors)
    }
  }

  for done, text in texts {
    invariant every donors: Map<Text, DonorDetails> {
      if (old self).is_for(donors) {
        @is_for(donors) and are_safe(texts[..done], reader_id, donors)
      }
    }

    if @other_than(reader_id, text) is some(name) { return name }
  }

  none
}

fn NameFinder.other_than(edit self, reader_id: Str, text: Str) -> Text? {
  claim every donors: Map<Text, DonorDetails> {
    if (old self).is_for(donors) {
      @is_for(donors) and (result is none) == is_safe(text, reader_id, donors)
    }
  }

  if not @found_in.has(text) { @found_in[text] = @names_in(text) }
  found = try @found_in.get(text)
  found.first_where(named => named.donor_id != reader_id)?.name
}

fn NameFinder.names_in(self, text: Str) -> List<Named> {
  claim every donors: Map<Text, DonorDetails> {
    if @is_for(donors) { are_named_in(result, text, donors) }
  }

  words = words_in(text)
  var found = List<Named>()
  for at, word in words {
    invariant every it in found {
      any i in 0..at { @finds(it, words, i) }
    }

    invariant every i in 0..at {
      every it in @by_first_word.get(words[i]) else [] {
        if @finds(it, words, i) { has_donor(found, it.donor_id) }
      }
    }

    listed = @by_first_word.get(word) else continue
    for done, named in listed {
      invariant every it in found {
        any i in 0..=at { @finds(it, words, i) }
      }

      invariant every i in 0..at {
        every it in @by_first_word.get(words[i]) else [] {
          if @finds(it, words, i) { has_donor(found, it.donor_id) }
        }
      }

      invariant every it in listed[..done] {
        if @finds(it, words, at) { has_donor(found, it.donor_id) }
      }

      if words[at..min(words.size, at + named.words.size)] == named.words[..] { found.push(named) }
    }
  }

  found
}

// Capitals, accents and punctuation make no difference.
fn words_in(text: Str) -> List<Text> {
  var spaced = "", previous = Kind.gap
  for char in text_search.fold(in_plain_letters(text)).chars {
    kind = kind_of(unicode.category(char))
    if kind != previous or kind is :alone { spaced.push(' ') }
    if kind is not :gap { spaced.push_char(char) }
    previous = kind
  }

  spaced.split(' ').list().filter(word => not word.is_empty()).map(word => Text(word))
}

// Leaves out what's invisible, and writes each letter in its usual form, such as B for a bold 𝐁.
// Symbols become spaces first, or the ™ after a name would join it as two more letters.
fn in_plain_letters(text: Str) -> Text {
  var visible = ""
  for char in text.chars {
    if unicode.is_default_ignorable(char) { continue }
    visible.push_char(if kind_of(unicode.category(char)) is :gap { ' ' } else { char })
  }

  unicode.nfkc(visible)
}

// A word is a run of letters or a run of digits. But the scripts that have no capitals often put no
// space beside a name, so each of their letters and vowel signs is a word alone.
type Kind = letter | digit | alone | gap

table kind_of(category: unicode.Category) -> Kind {
  :uppercase_letter or :lowercase_letter or :titlecase_letter => :letter
  :decimal_number => :digit
  :other_letter or :modifier_letter or :nonspacing_mark or :spacing_mark => :alone
  else            => :gap
}

// ## For the claims

// No donor but the reader is named in the letter, or in any line of the reader's draft.
pub spec fn are_discreet(
  drafts: Map<Text, Statement>,
  donors: Map<Text, DonorDetails>,
  letter: Str,
) -> Bool {
  every reader_id, draft in drafts { is_discreet(draft, reader_id, donors, letter) }
}

spec fn is_discreet(
  draft: Statement,
  reader_id: Str,
  donors: Map<Text, DonorDetails>,
  letter: Str,
) -> Bool {
  is_safe(letter, reader_id, donors)
    and (every line in draft.gifts { is_safe_gift(line, reader_id, donors) })
    and every line in draft.projects { is_safe_project(line, reader_id, donors) }
}

spec fn is_safe_gift(line: GiftLine, reader_id: Str, donors: Map<Text, DonorDetails>) -> Bool {
  gift_wording(line) returns _ and are_safe(gift_wording(line), reader_id, donors)
}

spec fn is_safe_project(
  line: ProjectLine,
  reader_id: Str,
  donors: Map<Text, DonorDetails>,
) -> Bool {
  project_wording(line) returns _ and are_safe(project_wording(line), reader_id, donors)
}

spec fn are_safe(texts: [Text], reader_id: Str, donors: Map<Text, DonorDetails>) -> Bool {
  every text in texts { is_safe(text, reader_id, donors) }
}

spec fn is_safe(text: Str, reader_id: Str, donors: Map<Text, DonorDetails>) -> Bool {
  opaque

  every donor_id, donor in donors { donor_id == reader_id or not mentions(text, donor.name) }
}

// The name's words are in the text, one after another.
spec fn mentions(text: Str, name: Str) -> Bool {
  any at in 0..words_of(text).size { begins_at(words_of(text), at, words_of(name)) }
}

spec fn begins_at(words: [Text], at: Int, run: [Text]) -> Bool {
  run.size > 0 and 0 <= at <= words.size - run.size and words[at..at + run.size] == run
}

// The proofs don't look into how a text is split into words.
spec fn words_of(text: Str) -> [Text] {
  opaque

  claim if words_in(text) returns words { identical(result, words[..]) }

  if words_in(text) returns _ { words_in(text) } else { [] }
}

// It lists just the donors whose names have any words, and what it remembers of each text is right.
spec fn NameFinder.is_for(self, donors: Map<Text, DonorDetails>) -> Bool {
  @lists_only(donors)
    and (every id, donor in donors { @lists(id, donor.name) })
    and every text, found in @found_in { are_named_in(found, text, donors) }
}

spec fn NameFinder.lists_only(self, donors: Map<Text, DonorDetails>) -> Bool {
  every _, listed in @by_first_word {
    every it in listed {
      donors.get(it.donor_id) is some(donor)
        and it.words.size > 0
        and identical(it.words[..], words_of(donor.name))
    }
  }
}

spec fn NameFinder.lists(self, donor_id: Str, name: Str) -> Bool {
  if words_of(name).first() is some(word) {
    @by_first_word.get(word) is some(listed) and has_donor(listed, donor_id)
  }
}

spec fn has_donor(listed: [Named], donor_id: Str) -> Bool {
  any it in listed { it.donor_id == donor_id }
}

spec fn are_named_in(found: [Named], text: Str, donors: Map<Text, DonorDetails>) -> Bool {
  (every it in found {
    donors.get(it.donor_id) is some(donor) and mentions(text, donor.name)
  }) and every id, donor in donors { not mentions(text, donor.name) or has_donor(found, id) }
}

spec fn NameFinder.finds(self, named: Named, words: [Text], at: Int) -> Bool {
  0 <= at < words.size
    and @by_first_word.get(words[at]) is some(listed)
    and listed.has(named)
    and words[at..min(words.size, at + named.words.size)] == named.words[..]
}
