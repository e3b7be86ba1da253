// Finds another donor's name in a report. Every text in one is searched.
import ./records { DonorDetails, GiftDetails, Match, ProjectDetails, Restriction, Work }
import ./spellings { spellings_of, words_in }
import ./statements { GiftLine, ProjectLine, Statement }

// A part of a report that has texts in it.
pub type Source =
  | letter(Text)
  | reader(name: Text)
  | gift(giver: Text, details: GiftDetails)
  | project(Frozen<ProjectDetails>)

pub table Field | label: Str                    | can_be_withheld: Bool {
  letter        | "text"                        | false
  reader        | "name"                        | false
  title         | "title"                       | false
  story         | "description"                 | false
  place         | "place"                       | true
  purpose       | "purpose"                     | true
  singular      | "what one result is called"   | true
  plural        | "what its results are called" | true
}

pub data Spot { source: Source, field: Field }

// Returns each match that holds these drafts back, with where it is. Both maps are by donor id.
pub fn matches_in(
  drafts: Map<Text, Statement>,
  donors: Map<Text, DonorDetails>,
  letter: Str,
  passed: Set<Match>,
) -> Map<Match, List<Spot>> {
  claim every it: Match {
    result.has(it) == (is_match(it, drafts, donors, letter) and not passed.has(it))
  }

  finder = NameFinder(donors)
  var found = Map<Match, List<Spot>>()
  for source, readers in readers_by_source(drafts, letter) {
    for (field, text) in source.wording() {
      for named in finder.names_in(text) {
        is_own = readers == :only(named.donor_id) or source == :reader(named.name)
        if is_own { continue }
        it = Match { text, donor_id: named.donor_id, donor_name: named.name }
        if not passed.has(it) { found.get_or_insert(it, []).push(Spot { source, field }) }
      }
    }
  }

  found
}

type Readers = only(donor_id: Text) | several

// Thousands of drafts can have the same project, which is then only searched once.
fn readers_by_source(drafts: Map<Text, Statement>, letter: Str) -> Map<Source, Readers> {
  var all = Map<Source, Readers>()
  for reader_id, draft in drafts {
    alone = Readers.only(reader_id)
    for source in sources_of(draft, letter) {
      edit readers = all.get_or_insert(source, alone)
      if readers != alone { readers = :several }
    }
  }

  all
}

// These two list every field, so a new one won't compile until it's added here.
fn sources_of(draft: Statement, letter: Str) -> List<Source> {
  Statement { donor_name, gifts, projects } = draft
  given = gifts.map(line => {
    GiftLine { details, spent: _ } = line
    Source.gift(donor_name, details)
  })

  paid_for = projects.map(line => {
    ProjectLine { project, paid: _, numbers: _, left_over: _, newly_paid: _, newly_credited: _ } =
      line
    Source.project(project)
  })

  [Source.letter(letter), Source.reader(donor_name)] + given + paid_for
}

fn Source.wording(self) -> List<(Field, Text)> {
  match self {
    :letter(text) => [(:letter, text)]
    :reader(name) => [(:reader, name)]
    :gift(_, details) => {
      GiftDetails { restriction, amount: _, received: _ } = details
      Restriction { place, purpose } = restriction
      [(:place, "{place else ""}"), (:purpose, "{purpose else ""}")]
    }
    :project(details) => {
      ProjectDetails { title, story, work, finished: _ } = details
      Work { place, purpose, singular, plural, cost: _, results: _ } = work
      [
        (:title, title), (:story, story), (:place, place), (:purpose, purpose),
        (:singular, singular), (:plural, plural),
      ]
    }
  }
}

data Named { donor_id: Text, name: Text }

type NameFinder {
  by_spelling: Map<List<Text>, List<Named>> = Map(),
  longest: Map<Text, Size> = Map(),  // the most words in a spelling, by its first word
}
  claim every words, _ in @by_spelling {
    words.first() is some(first) and words.size <= (@longest.get(first) else 0)
  }

fn NameFinder.new(donors: Map<Text, DonorDetails>) -> NameFinder {
  claim result.is_for(donors)

  var finder = NameFinder {}
  for donor_id, donor in donors {
    invariant every words: List<Text> {
      every it: Named {
        finder.lists(words, it)
          == (it.is_in(donors)
            and not _rest.has(it.donor_id)
            and words.size > 0
            and spells(words, it.name))
      }
    }

    finder.add(Named { donor_id, name: donor.name })
  }

  finder
}

fn NameFinder.add(edit self, named: Named) {
  claim every words: List<Text> {
    every it: Named {
      @lists(words, it)
        == ((old self).lists(words, it)
          or (it == named and words.size > 0 and spells(words, it.name)))
    }
  }

  for words in spellings_of(named.name) {
    first = words.first() else continue
    @longest[first] = max(words.size, @longest.get(first) else 0)
    @by_spelling.get_or_insert(words, []).push(named)
  }
}

fn NameFinder.names_in(self, text: Str) -> Set<Named> {
  claim every donors: Map<Text, DonorDetails> {
    if @is_for(donors) {
      every it: Named {
        result.has(it) == (it.is_in(donors) and mentions(text, it.name))
      }
    }
  }

  words = words_in(text)
  var found = Set<Named>()
  for at, word in words {
    for end in at + 1..=min(words.size, at + (@longest.get(word) else 0)) {
      listed = @by_spelling.get(words[at..end]) else continue
      for named in listed { _ = found.add(named) }
    }
  }

  found
}

// ## For the claims

// The text has that donor's name in it, and someone else would be sent it.
pub spec fn is_match(
  it: Match,
  drafts: Map<Text, Statement>,
  donors: Map<Text, DonorDetails>,
  letter: Str,
) -> Bool {
  donors.get(it.donor_id)?.name == it.donor_name
    and mentions(it.text, it.donor_name)
    and any reader_id, draft in drafts { reader_id != it.donor_id and is_sent(it, draft, letter) }
}

spec fn is_sent(it: Match, draft: Statement, letter: Str) -> Bool {
  it.text == letter
    or (it.text == draft.donor_name and it.donor_name != draft.donor_name)
    or (any line in draft.gifts { is_in_gift(it.text, line.details) })
    or any line in draft.projects { is_in_project(it.text, line.project.value) }
}

spec fn is_in_gift(text: Str, gift: GiftDetails) -> Bool {
  gift.restriction.place == text or gift.restriction.purpose == text
}

spec fn is_in_project(text: Str, project: ProjectDetails) -> Bool {
  text == project.title
    or text == project.story
    or text == project.work.place
    or text == project.work.purpose
    or text == project.work.singular
    or text == project.work.plural
}

// The words of one of the name's spellings are in the text, one after another.
spec fn mentions(text: Str, name: Str) -> Bool {
  any at in 0..words_of(text).size {
    any end in at + 1..=words_of(text).size { spells(words_of(text)[at..end], name) }
  }
}

// The proofs don't look into how a text is split into words, or how a name is shortened.
spec fn words_of(text: Str) -> [Text] {
  opaque

  claim if words_in(text) returns words { identical(result, words[..]) }

  if words_in(text) returns _ { words_in(text) } else { [] }
}

spec fn spells(words: [Text], name: Str) -> Bool {
  opaque

  claim if spellings_of(name) returns all {
    result == any it in all { it[..] == words }
  }

  spellings_of(name) returns _ and any it in spellings_of(name) { it[..] == words }
}

// It lists each donor under just their spellings.
spec fn NameFinder.is_for(self, donors: Map<Text, DonorDetails>) -> Bool {
  every words: List<Text> {
    every it: Named {
      @lists(words, it) == (it.is_in(donors) and words.size > 0 and spells(words, it.name))
    }
  }
}

spec fn NameFinder.lists(self, words: [Text], named: Named) -> Bool {
  @by_spelling.get(words) is some(listed) and listed.has(named)
}

spec fn Named.is_in(self, donors: Map<Text, DonorDetails>) -> Bool {
  donors.get(@donor_id)?.name == @name
}
