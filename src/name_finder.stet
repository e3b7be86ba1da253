// Searches a text for all of the donors' names at once.
import ./records { Match, Named }
import ./spellings { Joint, Writing, spellings_of, writing_of }

// One spelling of a name, apart from its letters.
data Entry { named: Named, joints: List<Joint> }

pub type NameFinder {
  by_letters: Map<List<Char>, Set<Entry>> = Map(),
  longest: Map<Char, Size> = Map(),  // the most letters in a spelling, by its first letter
}
  claim every letters, _ in @by_letters {
    letters.first() is some(first) and letters.size <= (@longest.get(first) else 0)
  }

pub fn NameFinder.new(names: Set<Named>) -> NameFinder {
  claim every it: Match {
    result.finds(it) == (names.has(it.named()) and mentions(it.text, it.donor_name))
  }

  var finder = NameFinder {}
  for named in names {
    invariant every letters: List<Char> {
      every it: Entry {
        finder.lists(letters, it)
          == (names.has(it.named)
            and not _rest.has(it.named)
            and letters.size > 0
            and spells(letters, it.joints, it.named.name))
      }
    }

    finder.add(named, spellings_of(named.name))
  }

  finder
}

fn NameFinder.add(edit self, named: Named, all: [Writing]) {
  claim @has_added(old self, named, all)

  for done, spelling in all {
    invariant @has_added(old self, named, all[..done])

    Writing { letters, joints } = spelling
    first = letters.first() else continue
    @longest[first] = max(letters.size, @longest.get(first) else 0)
    _ = @by_letters.get_or_insert(letters, Set()).add(Entry { named, joints })
  }
}

pub fn NameFinder.matches_in(self, text: Str) -> Set<Match> {
  claim every it: Match { result.has(it) == (it.text == text and @finds(it)) }

  writing = writing_of(text)
  size = writing.letters.size
  var found = Set<Match>()
  for at, letter in writing.letters {
    invariant every it: Match {
      found.has(it) == (it.text == text and any i in 0..at { @finds_from(writing, i, size, it) })
    }

    if writing.joints[at] is :nothing { continue }
    spec before = found
    for end in at + 1..=min(size, at + (@longest.get(letter) else 0)) {
      invariant every it: Match {
        found.has(it)
          == (before.has(it) or (it.text == text and @finds_from(writing, at, end - 1, it)))
      }

      if writing.joints[end] is :nothing { continue }
      @add_matches(edit found, text, writing.letters[at..end], writing.joints[at..end])
    }
  }

  found
}

fn NameFinder.add_matches(
  self,
  edit found: Set<Match>,
  text: Str,
  letters: [Char],
  joints: [Joint],
) {
  claim every it: Match {
    found.has(it)
      == ((old found).has(it) or (it.text == text and @has_run(letters, joints, it.named())))
  }

  listed = @by_letters.get(letters) else return
  for entry in listed {
    invariant every it: Match {
      found.has(it)
        == ((old found).has(it)
          or (it.text == text and any done: Entry {
            listed.has(done)
              and not _rest.has(done)
              and done.named == it.named()
              and are_spaced_alike(done.joints, joints)
          }))
    }

    if are_spaced_alike(entry.joints, joints) {
      _ = found.add(Match { text, donor_id: entry.named.donor_id, donor_name: entry.named.name })
    }
  }
}

// A mark can stand for a space or for nothing, but neither of those can stand for the other.
fn are_spaced_alike(a: [Joint], b: [Joint]) -> Bool {
  claim result == every i in 0..min(a.size, b.size) {
    (a[i], b[i]) is not (:space, :nothing) | (:nothing, :space)
  }

  for i in 0..min(a.size, b.size) {
    if a[i] != b[i] and a[i] is not :mark and b[i] is not :mark { return false }
  }

  true
}

// ## For the claims

// The text has the letters of one of the name's spellings, from the start of a word to the end of
// one, and neither has a space where the other has nothing.
pub spec fn mentions(text: Str, name: Str) -> Bool {
  opaque

  writing = written(text)
  any at in 0..writing.letters.size {
    any end in at + 1..=writing.letters.size {
      are_whole_words(writing, at, end) and any joints: List<Joint> {
        spells(writing.letters[at..end], joints, name)
          and are_spaced_alike(joints, writing.joints[at..end])
      }
    }
  }
}

spec fn are_whole_words(writing: Writing, at: Int, end: Int) -> Bool {
  0 <= at < end <= writing.letters.size
    and writing.joints[at] is not :nothing
    and writing.joints[end] is not :nothing
}

// The proofs don't look into what counts as a letter or a mark, or how a name is shortened.
spec fn written(text: Str) -> Writing {
  opaque

  claim if writing_of(text) returns writing { identical(result, writing) }

  if writing_of(text) returns _ {
    writing_of(text)
  } else {
    Writing { letters: [], joints: [:space] }
  }
}

spec fn spells(letters: [Char], joints: [Joint], name: Str) -> Bool {
  opaque

  claim if spellings_of(name) returns all { result == is_among(letters, joints, all) }

  spellings_of(name) returns _ and is_among(letters, joints, spellings_of(name))
}

spec fn is_among(letters: [Char], joints: [Joint], all: [Writing]) -> Bool {
  any it in all { it.letters[..] == letters and it.joints[..] == joints }
}

pub spec fn NameFinder.finds(self, it: Match) -> Bool {
  opaque

  writing = written(it.text)
  any at in 0..writing.letters.size { @finds_from(writing, at, writing.letters.size, it) }
}

spec fn NameFinder.finds_from(self, writing: Writing, at: Int, limit: Int, it: Match) -> Bool {
  any end in at + 1..=limit {
    are_whole_words(writing, at, end)
      and @has_run(writing.letters[at..end], writing.joints[at..end], it.named())
  }
}

spec fn NameFinder.has_run(self, letters: [Char], joints: [Joint], named: Named) -> Bool {
  any own: List<Joint> {
    @lists(letters, Entry { named, joints: own }) and are_spaced_alike(own, joints)
  }
}

spec fn NameFinder.lists(self, letters: [Char], entry: Entry) -> Bool {
  @by_letters.get(letters) is some(listed) and listed.has(entry)
}

spec fn NameFinder.has_added(self, before: NameFinder, named: Named, all: [Writing]) -> Bool {
  every letters: List<Char> {
    every it: Entry {
      @lists(letters, it)
        == (before.lists(letters, it)
          or (it.named == named and letters.size > 0 and is_among(letters, it.joints, all)))
    }
  }
}
