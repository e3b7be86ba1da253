// Finds another donor's name in a report. Every text in one is searched, apart from the reader's
// own name, which John Smith Jr. has to be sent even if John Smith is a donor too.
import text_search
import unicode
import ./records { DonorDetails, GiftDetails, ProjectDetails, Restriction, Work }
import ./statements { GiftLine, ProjectLine, Statement }

// Returns why these drafts can't be released, if they can't. Both maps are by donor id.
pub fn objection(
  drafts: Map<Text, Statement>,
  donors: Map<Text, DonorDetails>,
  letter: Str,
) -> Text? {
  var finder = NameFinder(donors)
  for reader_id, draft in drafts {
    Statement { donor_name, gifts, projects } = draft
    if finder.other_than(reader_id, letter) is some(name) {
      return "The letter names the donor {name}, whom other donors mustn't learn of. Reword it."
    }

    for line in gifts {
      if finder.other_than(reader_id, gift_wording(line)) is some(name) {
        return "The gift from {donor_name} on {line.details.received} has a restriction that names the donor {name}, whom other donors mustn't learn of. Reword it, or record the donor under a fuller name."
      }
    }

    for line in projects {
      if finder.other_than(reader_id, project_wording(line)) is some(name) {
        return "The project “{line.project.title}” names the donor {name}, whom other donors mustn't learn of. Reword it, or record the donor under a fuller name."
      }
    }
  }

  none
}

// These two list every field, so a new one won't compile until it's added here.
fn gift_wording(line: GiftLine) -> Text {
  GiftLine { details, spent: _ } = line
  GiftDetails { restriction, amount: _, received: _ } = details
  Restriction { place, purpose } = restriction
  "{purpose else ""} {place else ""}"
}

fn project_wording(line: ProjectLine) -> Text {
  ProjectLine { project, paid: _, numbers: _, left_over: _, newly_paid: _, newly_credited: _ } =
    line
  ProjectDetails { title, story, work, finished: _ } = project
  Work { place, purpose, singular, plural, cost: _, results: _ } = work
  "{title} {story} {purpose} {place} {singular} {plural}"
}

data Named { donor_id: Text, name: Text, words: List<Text> }

type NameFinder {
  by_first_word: Map<Text, List<Named>> = Map(),
  found_in: Map<Text, List<Named>> = Map(),  // Many drafts have the same text, which is read once.
}

fn NameFinder.new(donors: Map<Text, DonorDetails>) -> NameFinder {
  var finder = NameFinder {}
  for donor_id, donor in donors {
    words = words_in(donor.name)
    first = words.first() else continue
    finder.by_first_word.get_or_insert(first, []).push(Named { donor_id, name: donor.name, words })
  }

  finder
}

fn NameFinder.other_than(edit self, reader_id: Str, text: Str) -> Text? {
  if not @found_in.has(text) { @found_in[text] = @names_in(text) }
  found = try @found_in.get(text)
  found.first_where(named => named.donor_id != reader_id)?.name
}

fn NameFinder.names_in(self, text: Str) -> List<Named> {
  words = words_in(text)
  var found = List<Named>()
  for at, word in words {
    for named in @by_first_word.get(word) else [] {
      if words[at..min(words.size, at + named.words.size)] == named.words[..] { found.push(named) }
    }
  }

  found
}

// Capitals, accents and punctuation make no difference.
fn words_in(text: Str) -> List<Text> {
  var spaced = ""
  for char in text_search.fold(text).chars {
    spaced.push_char(if unicode.is_letter(char) or unicode.is_digit(char) { char } else { ' ' })
  }

  spaced.split(' ').list().filter(word => not word.is_empty()).map(word => Text(word))
}
