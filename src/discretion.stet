// Finds another donor's name in a report. Every text in one is searched.
import ./records { DonorDetails, GiftDetails, ProjectDetails, Restriction, Work }
import ./spellings { spellings_of, words_in }
import ./statements { GiftLine, ProjectLine, Statement }

// Returns why these drafts can't be released, if they can't. Both maps are by donor id.
pub fn objection(
  drafts: Map<Text, Statement>,
  donors: Map<Text, DonorDetails>,
  letter: Str,
) -> Text? {
  claim (result is none) == are_discreet(drafts, donors, letter)

  var finder = NameFinder(donors)
  for reader_id, draft in drafts {
    invariant finder.is_for(donors)

    Statement { donor_name, gifts, projects } = draft
    if finder.other_than(reader_id, letter) is some(name) {
      return "The letter names the donor {name}, whom other donors mustn't learn of. Reword it."
    }

    if finder.names_in(donor_name)
          .first_where(it => it.donor_id != reader_id and it.name != donor_name)
        is some(named) {
      return "The record of {donor_name} names the donor {named.name}, whom other donors mustn't learn of. Reword it."
    }

    for done, line in gifts {
      invariant every it in gifts[..done] { is_safe_gift(it, reader_id, donors) }

      if finder.in_any(reader_id, gift_wording(line)) is some(name) {
        return "The gift from {donor_name} on {line.details.received} has a restriction that names the donor {name}, whom other donors mustn't learn of. Reword it, or record the donor under a fuller name."
      }
    }

    for done, line in projects {
      invariant every it in projects[..done] { is_safe_project(it, reader_id, donors) }

      if finder.in_any(reader_id, project_wording(line)) is some(name) {
        return "The project “{line.project.title}” names the donor {name}, whom other donors mustn't learn of. Reword it, or record the donor under a fuller name."
      }
    }
  }

  none
}

// These two list every field, so a new one won't compile until it's added here.
fn gift_wording(line: GiftLine) -> List<Text> {
  GiftLine { details, spent: _ } = line
  GiftDetails { restriction, amount: _, received: _ } = details
  Restriction { place, purpose } = restriction
  ["{purpose else ""}", "{place else ""}"]
}

fn project_wording(line: ProjectLine) -> List<Text> {
  ProjectLine { project, paid: _, numbers: _, left_over: _, newly_paid: _, newly_credited: _ } =
    line
  ProjectDetails { title, story, work, finished: _ } = project
  Work { place, purpose, singular, plural, cost: _, results: _ } = work
  [title, story, purpose, place, singular, plural]
}

data Named { donor_id: Text, name: Text }

type NameFinder {
  by_spelling: Map<List<Text>, List<Named>> = Map(),
  longest: Map<Text, Size> = Map(),          // the most words in a spelling, by its first word
  found_in: Map<Text, List<Named>> = Map(),  // Many drafts have the same text, which is read once.
}
  claim every words, _ in @by_spelling {
    words.first() is some(first) and words.size <= (@longest.get(first) else 0)
  }

fn NameFinder.new(donors: Map<Text, DonorDetails>) -> NameFinder {
  claim result.is_for(donors)

  var finder = NameFinder {}
  for donor_id, donor in donors {
    invariant finder.found_in.is_empty()
    invariant every words: List<Text> {
      every it: Named {
        finder.lists(words, it)
          == (it.is_in(donors)
            and not _rest.has(it.donor_id)
            and words.size > 0
            and spells(words, it.name))
      }
    }

    finder.add(Named { donor_id, name: donor.name })
  }

  finder
}

fn NameFinder.add(edit self, named: Named) {
  claim identical(@found_in, old @found_in)
  claim every words: List<Text> {
    every it: Named {
      @lists(words, it)
        == ((old self).lists(words, it)
          or (it == named and words.size > 0 and spells(words, it.name)))
    }
  }

  for words in spellings_of(named.name) {
    first = words.first() else continue
    @longest[first] = max(words.size, @longest.get(first) else 0)
    @by_spelling.get_or_insert(words, []).push(named)
  }
}

fn NameFinder.in_any(edit self, reader_id: Str, texts: [Text]) -> Text? {
  claim every donors: Map<Text, DonorDetails> {
    if (old self).is_for(donors) {
      @is_for(donors) and (result is none) == are_safe(texts, reader_id, donors)
    }
  }

  for done, text in texts {
    invariant every donors: Map<Text, DonorDetails> {
      if (old self).is_for(donors) {
        @is_for(donors) and are_safe(texts[..done], reader_id, donors)
      }
    }

    if @other_than(reader_id, text) is some(name) { return name }
  }

  none
}

fn NameFinder.other_than(edit self, reader_id: Str, text: Str) -> Text? {
  claim every donors: Map<Text, DonorDetails> {
    if (old self).is_for(donors) {
      @is_for(donors) and (result is none) == is_safe(text, reader_id, donors)
    }
  }

  if not @found_in.has(text) { @found_in[text] = @names_in(text) }
  found = try @found_in.get(text)
  found.first_where(named => named.donor_id != reader_id)?.name
}

fn NameFinder.names_in(self, text: Str) -> List<Named> {
  claim every donors: Map<Text, DonorDetails> {
    if @is_for(donors) { are_named_in(result, text, donors) }
  }

  words = words_in(text)
  var found = List<Named>()
  for at, word in words {
    for end in at + 1..=min(words.size, at + (@longest.get(word) else 0)) {
      if @by_spelling.get(words[at..end]) is some(listed) { found.extend(listed) }
    }
  }

  found
}

// ## For the claims

// No donor but the reader is named in the letter, or anywhere in the reader's draft, unless that's
// by having the very same name.
pub spec fn are_discreet(
  drafts: Map<Text, Statement>,
  donors: Map<Text, DonorDetails>,
  letter: Str,
) -> Bool {
  every reader_id, draft in drafts { is_discreet(draft, reader_id, donors, letter) }
}

spec fn is_discreet(
  draft: Statement,
  reader_id: Str,
  donors: Map<Text, DonorDetails>,
  letter: Str,
) -> Bool {
  is_safe(letter, reader_id, donors)
    and (every id, donor in donors {
      id == reader_id
        or donor.name == draft.donor_name
        or not mentions(draft.donor_name, donor.name)
    })
    and (every line in draft.gifts { is_safe_gift(line, reader_id, donors) })
    and every line in draft.projects { is_safe_project(line, reader_id, donors) }
}

spec fn is_safe_gift(line: GiftLine, reader_id: Str, donors: Map<Text, DonorDetails>) -> Bool {
  gift_wording(line) returns _ and are_safe(gift_wording(line), reader_id, donors)
}

spec fn is_safe_project(
  line: ProjectLine,
  reader_id: Str,
  donors: Map<Text, DonorDetails>,
) -> Bool {
  project_wording(line) returns _ and are_safe(project_wording(line), reader_id, donors)
}

spec fn are_safe(texts: [Text], reader_id: Str, donors: Map<Text, DonorDetails>) -> Bool {
  every text in texts { is_safe(text, reader_id, donors) }
}

spec fn is_safe(text: Str, reader_id: Str, donors: Map<Text, DonorDetails>) -> Bool {
  opaque

  every donor_id, donor in donors { donor_id == reader_id or not mentions(text, donor.name) }
}

// The words of one of the name's spellings are in the text, one after another.
spec fn mentions(text: Str, name: Str) -> Bool {
  any at in 0..words_of(text).size {
    any end in at + 1..=words_of(text).size { spells(words_of(text)[at..end], name) }
  }
}

// The proofs don't look into how a text is split into words, or how a name is shortened.
spec fn words_of(text: Str) -> [Text] {
  opaque

  claim if words_in(text) returns words { identical(result, words[..]) }

  if words_in(text) returns _ { words_in(text) } else { [] }
}

spec fn spells(words: [Text], name: Str) -> Bool {
  opaque

  claim if spellings_of(name) returns all {
    result == any it in all { it[..] == words }
  }

  spellings_of(name) returns _ and any it in spellings_of(name) { it[..] == words }
}

// It lists each donor under just their spellings, and what it remembers of each text is right.
spec fn NameFinder.is_for(self, donors: Map<Text, DonorDetails>) -> Bool {
  (every words: List<Text> {
    every it: Named {
      @lists(words, it) == (it.is_in(donors) and words.size > 0 and spells(words, it.name))
    }
  }) and every text, found in @found_in { are_named_in(found, text, donors) }
}

spec fn NameFinder.lists(self, words: [Text], named: Named) -> Bool {
  @by_spelling.get(words) is some(listed) and listed.has(named)
}

spec fn Named.is_in(self, donors: Map<Text, DonorDetails>) -> Bool {
  donors.get(@donor_id)?.name == @name
}

spec fn are_named_in(found: [Named], text: Str, donors: Map<Text, DonorDetails>) -> Bool {
  every it: Named {
    found.has(it) == (it.is_in(donors) and mentions(text, it.name))
  }
}
