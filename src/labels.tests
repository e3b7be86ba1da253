// Which places and purposes count as the same, wherever they're compared.
import calls { Edit }
import test_tabs { css }
import unicode
import server/scenarios
import ./account { signed_in }
import ./gifts
import ./imports
import ./main { play }
import ./overview
import ./projects
import ./records { GiftEntry, ProjectDetails, Restriction, Work }
import ./donors
import ./numbering { Span }
import ./releases
import ./reports
import ./samples {
  correct, director_with_lodwar_wells, donor, drafts, gift, import_all, lodwar_wells, release_all,
  saved_gifts, upload,
}

fn wells_in(place: Label, purpose: Label = "Water") -> ProjectDetails {
  ProjectDetails { ..lodwar_wells(), work: Work { ..lodwar_wells().work, place, purpose } }
}

test "the oldest gift gets the wells if its place only looks like the project's" with scenarios {
  play(() => {
    (place, typed): (Label, Label) = each(
      ("South Sudan", "South  Sudan"),
      ("South Sudan", "South\u{a0}Sudan"),
      ("Kenya", "Kenya\u{200b}"),
      ("Côte d'Ivoire", "Côte d’Ivoire"),
    )

    staff = signed_in("admin")
    _ = staff.send(Server.projects.add(wells_in(place)))
    rows: List<Text> = ["R1,Ann Abara,,2026-01-10,3000,{typed},", "R2,Bo Berg,,2026-02-10,3000,,"]
    notes = staff.send(Server.imports.preview(upload(rows))).notes
    import_all(staff, rows)
    expect drafts(staff) == [
      "Ann Abara: 3000.00 spent, wells 1-3, 0.00 left",
      "Bo Berg: 0.00 spent, wells , 3000.00 left",
    ]
    expect notes.is_empty()
  })
}

test "an accent still makes another place" with scenarios {
  play(() => {
    staff = signed_in("admin")
    _ = staff.send(Server.projects.add(wells_in("Côte d'Ivoire")))
    import_all(staff, [
      "R1,Ann Abara,,2026-01-10,3000,Cote d'Ivoire,",
      "R2,Bo Berg,,2026-02-10,3000,,",
    ])
    expect drafts(staff) == [
      "Ann Abara: 0.00 spent, wells , 3000.00 left",
      "Bo Berg: 3000.00 spent, wells 1-3, 0.00 left",
    ]
  })
}

test "a Turkish İ is another letter than i, but a plain I isn't" with scenarios {
  play(() => {
    staff = signed_in("admin")
    _ = staff.send(Server.projects.add(wells_in("Türkiye")))
    (typed, is_same) = each(("TÜRKİYE", false), ("TÜRKIYE", true))
    import_all(staff, ["R1,Ann Abara,,2026-01-10,3000,{typed},", "R2,Bo Berg,,2026-02-10,3000,,"])
    (paid, waiting) = ("3000.00 spent, wells 1-3, 0.00 left", "0.00 spent, wells , 3000.00 left")
    (anns, bos) = if is_same { (paid, waiting) } else { (waiting, paid) }
    expect drafts(staff) == ["Ann Abara: {anns}", "Bo Berg: {bos}"]
  })
}

test "retyping a spent gift's place gives its donor a new report, with the same well"
    with scenarios {
  play(() => {
    director = signed_in("admin")
    _ = director.send(Server.projects.add(wells_in("South Sudan")))
    ann = director.send(Server.donors.add(donor("Ann Abara")))
    _ = director.send(Server.gifts.add(gift(1_000, "2026-01-10", place: "South Sudan"), ann))
    release_all(director)
    correct(director, saved_gifts(director)[0], gift(1_000, "2026-01-10", place: "SOUTH SUDAN"))
    [row] = director.send(Server.releases.preview()).drafts else panic("she has a draft")
    expect row.newly_spent == 0 and row.newly_credited.is_empty()

    release_all(director)
    for (release, place) in [(1, "South Sudan"), (2, "SOUTH SUDAN")] {
      report = director.send(Server.reports.of_donor(ann, release)).shown else panic("it's hers")
      expect report.statement.gifts[0].details.restriction.place == place
      expect report.statement.projects[0].numbers == [Span { first: 1, last: 1 }]
    }
  })
}

test "an invisible character in its title doesn't make another project" with scenarios {
  play(() => {
    again = ProjectDetails { ..lodwar_wells(), title: "Lodwar wells\u{200b}" }
    expect director_with_lodwar_wells().send(Server.projects.add(again)) fails e
      and e.message.contains("has already been entered")
  })
}

// ## Every way of typing one

// No two of these are the same.
const meanings: List<Text> = [
  "Côte d'Ivoire", "Cote d'Ivoire", "Côte dIvoire", "Côted'Ivoire", "Côte-d'Ivoire",
  "Côte d' Ivoire",
]

const spaces: List<Text> = [" ", "  ", "\u{a0}", "\t", "\u{3000} ", " \u{200b} "]
const apostrophes: List<Text> = ["'", "’", "‘", "ʼ", "´", "`"]
const invisibles: List<Text> = ["", "\u{200b}", "\u{feff}", "\u{ad}", "\u{200e}", "\u{7f}"]

type Pick = Int where 0 <= it < 6

data Typing {
  space: Pick,
  apostrophe: Pick,
  invisible: Pick,
  is_upper: Bool,
  is_decomposed: Bool,
  is_padded: Bool,
}

fn Typing.of(self, meaning: Pick) -> Label {
  cased = if @is_upper { unicode.upper(meanings[meaning]) } else { copy meanings[meaning] }
  padded = if @is_padded { " {cased} " } else { cased }
  var typed = copy invisibles[@invisible]
  for char in (if @is_decomposed { unicode.nfd(padded) } else { padded }).chars {
    typed.add(match char {
      ' ' => copy spaces[@space]
      '\'' => copy apostrophes[@apostrophe]
      else => "{char}"
    })

    typed.add(invisibles[@invisible])
  }

  Label.of(typed) else panic("it's short")
}

test "all that compares two places or two purposes goes by what they mean, however they're typed" (
  first: Typing,
  second: Typing,
  other_meaning: Pick?,
) with scenarios {
  set_time_limit(3m)
  play(() => {
    (a, b, is_same) = (first.of(0), second.of(other_meaning else 0), (other_meaning else 0) == 0)
    is_place = each(true, false)
    project_for =
      [a, b].map(it => if is_place { wells_in(it) } else { wells_in("Kenya", purpose: it) })
    cells_for = [a, b].map(it => if is_place { "{it}," } else { ",{it}" })
    rows = List.filled_by(2, i => "R{i},Ann Abara,,2026-01-10,1000,{cells_for[i]}")
    kinds = if is_same { 1 } else { 2 }

    // Waiting money, suggestions, and the remark on a row that differs from its saved gift
    staff = signed_in("admin")
    import_all(staff, rows)
    expect staff.send(Server.overview.summary()).waiting.size == kinds
    in_use = staff.send(Server.labels.in_use())
    expect in_use.places.size + in_use.purposes.size == kinds
    again = upload(["R0,Ann Abara,,2026-01-10,1000,{cells_for[1]}"])
    expect staff.send(Server.imports.preview(again)).notes.is_empty() == is_same

    // The remark on a label that no project has, matching, and the release's own check of that
    project = staff.send(Server.projects.add(project_for[0]))
    added = upload(["R2,Ann Abara,,2026-02-10,5,{cells_for[1]}"])
    expect staff.send(Server.imports.preview(added)).notes.is_empty() == is_same
    release_all(staff)
    expect staff.send(Server.overview.summary()).spent == if is_same { 2_000 } else { 1_000 }

    // Correcting a gift and a project that have been released
    [spent, other] = saved_gifts(staff) else panic("there are two gifts")
    retyped = GiftEntry { ..spent.details, restriction: other.details.restriction }
    correcting = Server.gifts.update(spent.id, Edit.of(spent.details, retyped))
    expect staff.post_call(correcting).status() == if is_same { 200 } else { 400 }
    saved = staff.send(Server.projects.one(project)).project.details
    moving = Server.projects.update(project, Edit.of(saved, project_for[1]))
    expect staff.post_call(moving).status() == if is_same { 200 } else { 400 }

    // Repeating a project's place or its title
    titled = [a, b].map(it => if is_place {
      ProjectDetails { ..wells_in(it), title: "More" }
    } else {
      ProjectDetails { ..lodwar_wells(), title: it }
    })

    _ = staff.send(Server.projects.add(titled[0]))
    expect staff.post_call(Server.projects.add(titled[1])).status()
      == if is_same { 400 } else { 200 }
  })
}

test "a form suggests a place that's in use, however it's typed" with scenarios, test_tabs {
  play(() => {
    staff = signed_in("admin")
    _ = staff.send(Server.projects.add(wells_in(each("Côte d'Ivoire", "Côte\u{a0} d’Ivoire"))))
    tab = staff.open_tab("/gifts")
    tab.click("Record a gift")
    for typed in ["cote d'i", "Côte  d’I", "Cô\u{200b}te\u{a0}d´"] {
      tab.type("Only in this place", typed)
      expect tab.count(css("[role=option]")) == 1
    }

    tab.type("Only in this place", "Côte dI")
    expect tab.count(css("[role=option]")) == 0
  })
}

fn is_allowed(only_in: Str, place: Str) -> Bool {
  (wanted, label) = (Label.of(only_in), Label.of(place) else panic("it's short"))
  Restriction { place: wanted else panic("it's short") }.allows(Work {
    ..lodwar_wells().work,
    place: label,
  })
}

test "only what can't be seen is ignored, and only spaces and apostrophes have other kinds" {
  set_time_limit(3m)
  var other_apostrophes = ""
  for code in 0..0x20000 {
    char = Char.of(u32(code)) else continue
    category = unicode.category(char)
    is_space = category.label.starts_with("Z") or char is '\t'..='\r' | '\u{85}'
    is_invisible = unicode.is_default_ignorable(char) or (category is :control and not is_space)
    expect is_allowed("1{char}2", "1 2") == is_space
      and is_allowed("1{char}2", "12") == is_invisible
    if is_allowed("1{char}2", "1'2") { other_apostrophes.push_char(char) }

    // A payment that an earlier version allowed has to stay allowed, or the server won't start.
    expect is_allowed("1{char}2", unicode.name_key("1{char}2"))
  }

  expect other_apostrophes == "'`´ʻʼʽ\u{1fef}\u{1ffd}‘’‛′\u{ff07}"
}
