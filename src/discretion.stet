// Finds another donor's name in a report. Every text in one is searched.
import ./name_finder { NameFinder, mentions }
import ./records { GiftDetails, Match, Named, ProjectDetails, Restriction, Work }
import ./statements { GiftLine, ProjectLine, Statement }

// A part of a report that has texts in it.
pub type Source =
  | letter(Text)
  | reader(name: Text)
  | gift(giver: Text, details: GiftDetails)
  | project(Frozen<ProjectDetails>)

pub table Field | label: Str                    | can_be_withheld: Bool {
  letter        | "text"                        | false
  reader        | "name"                        | false
  title         | "title"                       | false
  story         | "description"                 | false
  place         | "place"                       | true
  purpose       | "purpose"                     | true
  singular      | "what one result is called"   | true
  plural        | "what its results are called" | true
}

pub data Spot { source: Source, field: Field }

// Returns each match that holds these drafts back, with where it is. The drafts are by donor id.
pub fn matches_in(
  drafts: Map<Text, Statement>,
  names: Set<Named>,
  letter: Str,
  passed: Set<Match>,
) -> Map<Match, List<Spot>> {
  claim every it: Match {
    result.has(it)
      == (names.has(it.named()) and gives_away(it, drafts, letter) and not passed.has(it))
  }

  finder = NameFinder(names)
  sources = readers_by_source(drafts, letter)
  var found = Map<Match, List<Spot>>()
  for source, readers in sources {
    invariant every it: Match {
      found.has(it)
        == (not passed.has(it) and any done, theirs in sources {
          not _rest.has(done) and theirs != :only(it.donor_id) and done.has(it) and finder.finds(it)
        })
    }

    hits = source.search(finder)
    spec before = found
    for done, (hit, field) in hits {
      invariant every it: Match {
        found.has(it)
          == (before.has(it)
            or (not passed.has(it)
              and readers != :only(it.donor_id)
              and is_among(hits[..done], it)))
      }

      if readers == :only(hit.donor_id) or passed.has(hit) { continue }
      found.get_or_insert(hit, []).push(Spot { source, field })
    }
  }

  prove every it: Match {
    found.has(it)
      == (not passed.has(it) and finder.finds(it) and any source: Source {
        has_other_reader(sources, source, it.donor_id) and source.has(it)
      })
  }

  found
}

type Readers = only(donor_id: Text) | several

// Thousands of drafts can have the same project, which is then only searched once.
fn readers_by_source(drafts: Map<Text, Statement>, letter: Str) -> Map<Source, Readers> {
  claim every source: Source {
    every id: Text {
      has_other_reader(result, source, id)
        == any reader_id, draft in drafts { reader_id != id and source.is_in(draft, letter) }
    }
  }

  var all = Map<Source, Readers>()
  for reader_id, draft in drafts {
    invariant every source: Source {
      every id: Text {
        has_other_reader(all, source, id) == any done, it in drafts {
          not _rest.has(done) and done != id and source.is_in(it, letter)
        }
      }
    }

    add_reader(edit all, reader_id, sources_of(draft, letter))
  }

  all
}

fn add_reader(edit all: Map<Source, Readers>, reader_id: Str, sources: [Source]) {
  claim every source: Source {
    every id: Text {
      has_other_reader(all, source, id)
        == (has_other_reader(old all, source, id) or (reader_id != id and sources.has(source)))
    }
  }

  alone = Readers.only(reader_id)
  for source in sources {
    edit readers = all.get_or_insert(source, alone)
    if readers != alone { readers = :several }
  }
}

fn Source.search(self, finder: NameFinder) -> List<(Match, Field)> {
  claim every it: Match { is_among(result, it) == (@has(it) and finder.finds(it)) }

  wording = @wording()
  var hits = List<(Match, Field)>()
  for done, (field, text) in wording {
    invariant every it: Match {
      is_among(hits, it)
        == (finder.finds(it)
          and self != :reader(it.donor_name)
          and any pair in wording[..done] { pair.1 == it.text })
    }

    matches = finder.matches_in(text)
    spec before = hits
    for hit in matches {
      invariant every it: Match {
        is_among(hits, it)
          == (is_among(before, it)
            or (matches.has(it) and not _rest.has(it) and self != :reader(it.donor_name)))
      }

      // A donor has to be sent their own name, even if another donor has the very same one.
      if self != :reader(hit.donor_name) { hits.push((hit, field)) }
    }
  }

  hits
}

// These two list every field, so a new one won't compile until it's added here.
fn sources_of(draft: Statement, letter: Str) -> List<Source> {
  claim every it: Source { result.has(it) == it.is_in(draft, letter) }

  Statement { donor_name, gifts, projects } = draft
  given = gifts.map(line => {
    GiftLine { details, spent: _ } = line
    Source.gift(donor_name, details)
  })

  paid_for = projects.map(line => {
    ProjectLine { project, paid: _, numbers: _, left_over: _, newly_paid: _, newly_credited: _ } =
      line
    Source.project(project)
  })

  [Source.letter(letter), Source.reader(donor_name)] + given + paid_for
}

fn Source.wording(self) -> List<(Field, Text)> {
  claim every text: Text {
    @has_text(text) == any pair in result { pair.1 == text }
  }

  match self {
    :letter(text) => [(:letter, text)]
    :reader(name) => [(:reader, name)]
    :gift(_, details) => {
      GiftDetails { restriction, amount: _, received: _ } = details
      Restriction { place, purpose } = restriction
      var texts = List<(Field, Text)>()
      if place is some(text) { texts.push((:place, text)) }
      if purpose is some(text) { texts.push((:purpose, text)) }
      texts
    }
    :project(details) => {
      ProjectDetails { title, story, work, finished: _ } = details
      Work { place, purpose, singular, plural, cost: _, results: _ } = work
      [
        (:title, title), (:story, story), (:place, place), (:purpose, purpose),
        (:singular, singular), (:plural, plural),
      ]
    }
  }
}

// ## For the claims

// The text has that name in it, and someone other than that donor would be sent it.
pub spec fn gives_away(it: Match, drafts: Map<Text, Statement>, letter: Str) -> Bool {
  mentions(it.text, it.donor_name) and any reader_id, draft in drafts {
    reader_id != it.donor_id
      and any source: Source { source.is_in(draft, letter) and source.has(it) }
  }
}

spec fn Source.is_in(self, draft: Statement, letter: Str) -> Bool {
  opaque

  match self {
    :letter(text) => text == letter
    :reader(name) => name == draft.donor_name
    :gift(giver, details) => giver == draft.donor_name
      and any line in draft.gifts { line.details == details }
    :project(details) => any line in draft.projects { line.project == details }
  }
}

spec fn Source.has(self, it: Match) -> Bool {
  @has_text(it.text) and self != :reader(it.donor_name)
}

spec fn Source.has_text(self, text: Str) -> Bool {
  opaque

  match self {
    :letter(whole) | :reader(whole) => text == whole
    :gift(_, gift) => gift.restriction.place == text or gift.restriction.purpose == text
    :project(project) => text == project.title
      or text == project.story
      or text == project.work.place
      or text == project.work.purpose
      or text == project.work.singular
      or text == project.work.plural
  }
}

spec fn has_other_reader(all: Map<Source, Readers>, source: Source, donor_id: Text) -> Bool {
  all.get(source) is some(readers) and readers != :only(donor_id)
}

spec fn is_among(hits: [(Match, Field)], it: Match) -> Bool {
  any hit in hits { hit.0 == it }
}
