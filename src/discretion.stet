// Staff write a project's words and the director writes the letter, so those are the only way that
// one donor's name could get into another's report. This finds any that has.
import text_search
import unicode
import ./records { DonorDetails, ProjectDetails }
import ./statements { Statement }

// Returns why these drafts can't be released, if they can't. Both maps are by donor id.
pub fn objection(
  drafts: Map<Text, Statement>,
  donors: Map<Text, DonorDetails>,
  letter: Str,
) -> Text? {
  var finder = NameFinder(donors)
  for reader_id, draft in drafts {
    if finder.other_than(reader_id, letter) is some(name) {
      return "The letter names the donor {name}, whom other donors mustn't learn of. Reword it."
    }

    for line in draft.projects {
      if finder.other_than(reader_id, wording_of(line.project)) is some(name) {
        return "The project “{line.project.title}” names the donor {name}, whom other donors mustn't learn of. Reword it, or record the donor under a fuller name."
      }
    }
  }

  none
}

fn wording_of(project: ProjectDetails) -> Text {
  work = project.work
  "{project.title} {project.story} {work.purpose} {work.place} {work.singular} {work.plural}"
}

data Named { donor_id: Text, name: Text, words: List<Text> }

type NameFinder {
  by_first_word: Map<Text, List<Named>> = Map(),
  found_in: Map<Text, List<Named>> = Map(),  // Many drafts have the same text, which is read once.
}

fn NameFinder.new(donors: Map<Text, DonorDetails>) -> NameFinder {
  var finder = NameFinder {}
  for donor_id, donor in donors {
    words = words_in(donor.name)
    first = words.first() else continue
    finder.by_first_word.get_or_insert(first, []).push(Named { donor_id, name: donor.name, words })
  }

  finder
}

fn NameFinder.other_than(edit self, reader_id: Str, text: Str) -> Text? {
  if not @found_in.has(text) { @found_in[text] = @names_in(text) }
  found = try @found_in.get(text)
  found.first_where(named => named.donor_id != reader_id)?.name
}

fn NameFinder.names_in(self, text: Str) -> List<Named> {
  words = words_in(text)
  var found = List<Named>()
  for at, word in words {
    for named in @by_first_word.get(word) else [] {
      if words[at..min(words.size, at + named.words.size)] == named.words[..] { found.push(named) }
    }
  }

  found
}

// Capitals, accents and punctuation make no difference.
fn words_in(text: Str) -> List<Text> {
  var spaced = ""
  for char in text_search.fold(text).chars {
    spaced.push_char(if unicode.is_letter(char) or unicode.is_digit(char) { char } else { ' ' })
  }

  spaced.split(' ').list().filter(word => not word.is_empty()).map(word => Text(word))
}
