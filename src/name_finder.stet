// Searches a text for all of the donors' names at once.
import ./records { DonorDetails, Match }
import ./spellings { spellings_of, words_in }

data Named { donor_id: Text, name: Text }

pub type NameFinder {
  by_spelling: Map<List<Text>, Set<Named>> = Map(),
  longest: Map<Text, Size> = Map(),  // the most words in a spelling, by its first word
}
  claim every words, _ in @by_spelling {
    words.first() is some(first) and words.size <= (@longest.get(first) else 0)
  }

pub fn NameFinder.new(donors: Map<Text, DonorDetails>) -> NameFinder {
  claim every it: Match {
    result.finds(it)
      == (donors.get(it.donor_id)?.name == it.donor_name and mentions(it.text, it.donor_name))
  }

  var finder = NameFinder {}
  for donor_id, donor in donors {
    invariant every words: List<Text> {
      every it: Named {
        finder.lists(words, it)
          == (donors.get(it.donor_id)?.name == it.name
            and not _rest.has(it.donor_id)
            and words.size > 0
            and spells(words, it.name))
      }
    }

    finder.add(Named { donor_id, name: donor.name }, spellings_of(donor.name))
  }

  finder
}

fn NameFinder.add(edit self, named: Named, all: [List<Text>]) {
  claim @has_added(old self, named, all)

  for done, words in all {
    invariant @has_added(old self, named, all[..done])

    first = words.first() else continue
    @longest[first] = max(words.size, @longest.get(first) else 0)
    _ = @by_spelling.get_or_insert(words, Set()).add(named)
  }
}

pub fn NameFinder.matches_in(self, text: Str) -> Set<Match> {
  claim every it: Match { result.has(it) == (it.text == text and @finds(it)) }

  words = words_in(text)
  var found = Set<Match>()
  for at, word in words {
    invariant every it: Match {
      found.has(it)
        == (it.text == text and any i in 0..at { @finds_from(words, i, words.size, it) })
    }

    spec before = found
    for end in at + 1..=min(words.size, at + (@longest.get(word) else 0)) {
      invariant every it: Match {
        found.has(it)
          == (before.has(it) or (it.text == text and @finds_from(words, at, end - 1, it)))
      }

      @add_matches(edit found, text, words[at..end])
    }
  }

  found
}

fn NameFinder.add_matches(self, edit found: Set<Match>, text: Str, words: [Text]) {
  claim every it: Match {
    found.has(it) == ((old found).has(it) or (it.text == text and @lists(words, donor_in(it))))
  }

  listed = @by_spelling.get(words) else return
  for named in listed {
    invariant every it: Match {
      found.has(it)
        == ((old found).has(it)
          or (it.text == text and listed.has(donor_in(it)) and not _rest.has(donor_in(it))))
    }

    _ = found.add(Match { text, donor_id: named.donor_id, donor_name: named.name })
  }
}

// ## For the claims

// The words of one of the name's spellings are in the text, one after another.
pub spec fn mentions(text: Str, name: Str) -> Bool {
  opaque

  any at in 0..words_of(text).size {
    any end in at + 1..=words_of(text).size { spells(words_of(text)[at..end], name) }
  }
}

// The proofs don't look into how a text is split into words, or how a name is shortened.
spec fn words_of(text: Str) -> [Text] {
  opaque

  claim if words_in(text) returns words { identical(result, words[..]) }
  claim result.size <= Size.max_items()

  if words_in(text) returns _ { words_in(text) } else { [] }
}

spec fn spells(words: [Text], name: Str) -> Bool {
  opaque

  claim if spellings_of(name) returns all {
    result == any it in all { it[..] == words }
  }

  spellings_of(name) returns _ and any it in spellings_of(name) { it[..] == words }
}

pub spec fn NameFinder.finds(self, it: Match) -> Bool {
  opaque

  words = words_of(it.text)
  any at in 0..words.size { @finds_from(words, at, words.size, it) }
}

spec fn NameFinder.finds_from(self, words: [Text], at: Int, limit: Int, it: Match) -> Bool {
  any end in at + 1..=limit {
    0 <= at and end <= words.size and @lists(words[at..end], donor_in(it))
  }
}

spec fn NameFinder.lists(self, words: [Text], named: Named) -> Bool {
  @by_spelling.get(words) is some(listed) and listed.has(named)
}

spec fn NameFinder.has_added(self, before: NameFinder, named: Named, all: [List<Text>]) -> Bool {
  every words: List<Text> {
    every it: Named {
      @lists(words, it)
        == (before.lists(words, it) or (it == named and words.size > 0 and all.has(words)))
    }
  }
}

spec fn donor_in(it: Match) -> Named { Named { donor_id: it.donor_id, name: it.donor_name } }
