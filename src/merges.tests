import calls { Edit }
import tasks
import test_tabs { BrowserTab, css }
import server/scenarios { TestClient, checkpoint, kill, start, wait }
import ./account { joined, signed_in }
import ./donors
import ./gifts
import ./imports
import ./main { play }
import ./people { invited }
import ./overview
import ./projects
import ./records { Counts, GiftEntry, Match, Name, ProjectDetails, Prose, Restriction }
import ./releases
import ./reports
import ./rulings
import ./samples {
  correct, day, director_with_lodwar_wells, donor, drafts, enter_anns_project, gift, given,
  import_all, lodwar_wells, matches, references, release_all, saved_gifts, undo_newest_import,
  upload, well,
}

with scenarios

const cys_row: List<Text> = ["R1,Cy Chen,cy@example.com,2026-02-01,600,,"]

// Cy Chen has no address, and gave 600. Returns his id.
fn enter_cy(staff: TestClient) -> Text {
  id = staff.send(Server.donors.add(DonorDetails { name: "Cy Chen" }))
  _ = staff.send(Server.gifts.add(gift(600, "2026-01-10"), id))
  id
}

// The row has an address, so it adds another Cy Chen. Returns his id.
fn import_second_cy(staff: TestClient) -> Text {
  import_all(staff, cys_row)
  staff.send(Server.donors.list()).last()?.id else panic("it added a donor")
}

fn previewed(staff: TestClient, duplicate_id: Str, kept_id: Str) -> Preview {
  staff.send(Server.merges.preview(duplicate_id, kept_id))
}

test "a preview has each record's gifts and the address that will remain, and saves nothing" {
  play(() => {
    (director, (sam, _)) = (director_with_lodwar_wells(), invited("sam", :staff))
    (first, second) = (enter_cy(sam), import_second_cy(sam))
    _ = sam.send(Server.gifts.add(gift(25.50, "2026-03-01", place: "Peru"), second))
    ann = sam.send(Server.donors.add(donor("Ann Abara")))
    before = director.send(Server.releases.preview())

    Preview { duplicate, kept, email } = previewed(sam, second, first)
    expect duplicate.details == donor("Cy Chen") and kept.details.email is none
    expect duplicate.gift_count == 2 and duplicate.total == 625.50
    expect kept.gift_count == 1 and kept.total == 600
    expect email == donor("Cy Chen").email and previewed(sam, first, second).email == email
    expect previewed(sam, second, ann).email == donor("Ann Abara").email
    expect director.send(Server.releases.preview()) == before
  })
}

test "a merge that can't be made isn't shown, and staff are told why" {
  play(() => {
    director = director_with_lodwar_wells()
    first = enter_cy(director)
    release_all(director)
    second = import_second_cy(director)
    for id in [copy first, copy second] {
      expect previewed(director, id, id) fails e
        and e.message == "A record can't be merged into itself."
    }

    expect previewed(director, second, "nobody") fails e and e.kind is :not_found
    expect previewed(director, "nobody", first) fails e and e.kind is :not_found
    expect previewed(director, first, second) fails e
      and e.message.ends_with("Merge the other record into this one instead.")

    release_all(director)
    expect previewed(director, second, first) fails e
      and e.message.starts_with("Both records have released reports")
  })
}

// ## Merging

fn merge(staff: TestClient, duplicate_id: Str, kept_id: Str) {
  staff.send(Server.merges.confirm(Seen.of(previewed(staff, duplicate_id, kept_id))))
}

test "two records' gifts add up to a well, with no mail, and a later import knows the address" {
  play(() => {
    (director, (sam, _)) = (director_with_lodwar_wells(), invited("sam", :staff))
    (first, second) = (enter_cy(sam), import_second_cy(sam))
    expect drafts(sam) == List.filled(2, Text("Cy Chen: 600.00 spent, wells , 0.00 left"))

    since = checkpoint()
    merge(sam, second, first)
    wait(1m)
    expect since.outgoing_calls("MAIL cy@example.com").is_empty()
    if each(false, true) {
      kill()
      start([])
    }

    expect given(sam) == ["Cy Chen <cy@example.com> 1200.00"] and references(sam) == ["none", "R1"]
    expect drafts(sam) == ["Cy Chen: 1200.00 spent, wells 1-1, 0.00 left"]
    expect director.send(Server.overview.summary()).given == 1_200
    expect sam.send(Server.imports.preview(upload(cys_row))).counts == Counts { skipped: 1 }
    import_all(sam, ["R2,C Chen,cy@example.com,2026-02-02,5,,"])
    expect given(sam) == ["Cy Chen <cy@example.com> 1205.00"]
  })
}

test "the kept donor's name and address stay, and each gift keeps its place in the order" {
  play(() => {
    staff = director_with_lodwar_wells()
    earlier = DonorDetails { ..donor("old"), name: "A. Abara" }
    ids = [earlier, DonorDetails { name: "Bo Berg" }, donor("Ann Abara")].map(it => {
      staff.send(Server.donors.add(it))
    })

    for i, id in ids {
      _ = staff.send(Server.gifts.add(gift(if i < 2 { 2_000 } else { 500 }, "2026-01-10"), id))
    }

    merge(staff, ids[0], ids[2])
    expect given(staff) == ["Bo Berg <> 2000.00", "Ann Abara <ann@example.com> 2500.00"]
    expect drafts(staff) == [
      "Bo Berg: 1000.00 spent, wells 3-3, 1000.00 left",
      "Ann Abara: 2000.00 spent, wells 1-2, 500.00 left",
    ]

    import_all(staff, ["R1,A. Abara,,2026-02-01,1,,", "R2,Olga,old@example.com,2026-02-01,2,,"])
    expect given(staff)[2..] == ["A. Abara <> 1.00", "Olga <old@example.com> 2.00"]
  })
}

test "two gifts that look alike both stay, and a duplicate with none is just removed" {
  play(() => {
    staff = director_with_lodwar_wells()
    ids = List.filled_by(3, _ => staff.send(Server.donors.add(DonorDetails { name: "Dee Diaz" })))
    _ = staff.send(Server.gifts.add(gift(100, "2026-01-10", place: "Peru"), ids[0]))
    _ = staff.send(
      Server.gifts.add(gift(100, "2026-01-10", place: "Peru", reference: "R7"), ids[1])
    )
    before = saved_gifts(staff)
    merge(staff, ids[1], ids[0])
    expect given(staff) == ["Dee Diaz <> 200.00", "Dee Diaz <> 0.00"]
    expect drafts(staff) == ["Dee Diaz: 0.00 spent, wells , 200.00 left"]

    release_all(staff)
    merge(staff, ids[2], ids[0])
    expect given(staff) == ["Dee Diaz <> 200.00"] and drafts(staff).is_empty()
    expect saved_gifts(staff) == before and references(staff) == ["none", "R7"]
  })
}

test "what was released to the kept donor stays as it was, and counts toward their well" {
  play(() => {
    (director, cy) = (director_with_lodwar_wells(), joined("cy"))
    first = enter_cy(director)
    release_all(director)
    released = director.send(Server.reports.of_donor(first, none))
    merge(director, import_second_cy(director), first)
    expect drafts(director) == ["Cy Chen: 1200.00 spent, wells 1-1, 0.00 left"]
    expect director.send(Server.releases.preview()).drafts[0].newly_spent == 600
    expect cy.send(Server.reports.mine(none)) == released

    release_all(director)
    expect cy.send(Server.reports.mine(1)).shown == released.shown
    expect cy.send(Server.reports.mine(2)).shown?.statement.projects[0].newly_credited == 1
  })
}

test "a duplicate that has been sent a report keeps it, even if none of its money was spent" {
  play(() => {
    (director, ann, bo) = (director_with_lodwar_wells(), joined("ann"), joined("bo"))
    duplicate = director.send(Server.donors.add(donor("Ann Abara")))
    kept = director.send(Server.donors.add(donor("Bo Berg")))
    details = gift(1_000, "2026-01-10", place: each("Kenya", "Peru"))
    _ = director.send(Server.gifts.add(details, duplicate))
    seen = Seen.of(previewed(director, duplicate, kept))
    release_all(director)
    (report, before) = (ann.send(Server.reports.mine(none)), given(director))

    expect director.send(Server.merges.confirm(seen)) fails e
      and e.message.starts_with("This record has a released report")
    expect given(director) == before and bo.send(Server.reports.mine(none)).shown is none
    expect report.shown is not none and ann.send(Server.reports.mine(none)) == report
  })
}

test "a record isn't merged into itself, whatever the page sends" {
  play(() => {
    staff = director_with_lodwar_wells()
    shown = previewed(staff, enter_cy(staff), import_second_cy(staff))
    side = if each(true, false) { shown.kept } else { shown.duplicate }
    itself = Preview { duplicate: side, kept: side, email: side.details.email }
    expect staff.send(Server.merges.confirm(Seen.of(itself))) fails e
      and e.message == "A record can't be merged into itself."
    expect given(staff) == apart
  })
}

test "nothing is merged if either record or its gifts have changed since they were shown" {
  play(() => {
    staff = director_with_lodwar_wells()
    ids = [enter_cy(staff), import_second_cy(staff)]
    seen = Seen.of(previewed(staff, ids[1], ids[0]))
    which = each(0, 1)
    (id, saved) = (copy ids[which], copy saved_gifts(staff)[which])
    details = staff.send(Server.donors.one(id)).details
    match each(0..7) {
      0 => _ = staff.send(Server.gifts.add(gift(5, "2026-03-01"), id))
      1 => staff.send(Server.gifts.delete(Seen.of(saved)))
      2 => _ = staff.send(Server.donors.update(id, Edit.of(details, donor("Di Dunn"))))

      // The rest leave the number of gifts and their total as they were.
      3 => correct(staff, saved, GiftEntry { ..saved.details, received: day("2026-01-11") })
      4 => correct(staff, saved, GiftEntry { ..saved.details, reference: "R9" })
      5 => correct(staff, saved, GiftEntry {
        ..saved.details,
        restriction: Restriction { place: "Peru" },
      })
      else => {
        staff.send(Server.gifts.delete(Seen.of(saved)))
        _ = staff.send(Server.gifts.add(saved.details, id))
      }
    }

    before = staff.send(Server.releases.preview())
    expect staff.send(Server.merges.confirm(seen)) fails e and e.code == "changed_elsewhere"
    expect staff.send(Server.releases.preview()) == before
    merge(staff, ids[1], ids[0])
    expect given(staff).size == 1
  })
}

test "other entries don't stop a merge, but a merge stops a release or an import from before it" {
  play(() => {
    (director, (sam, _)) = (director_with_lodwar_wells(), invited("sam", :staff))
    (first, second) = (enter_cy(sam), import_second_cy(sam))
    seen = Seen.of(previewed(sam, second, first))
    import_all(sam, ["R2,Bo Berg,,2025-01-01,2900,,"])
    _ = sam.send(Server.projects.add(well("Another well")))
    opened = Seen.of(director.send(Server.releases.preview()).revision)
    basis = Seen.of(sam.send(Server.imports.preview(upload(cys_row))).basis)

    sam.send(Server.merges.confirm(seen))
    stale = "changed_elsewhere"
    expect director.send(Server.releases.release(opened, "")) fails e and e.code == stale
    expect sam.send(Server.imports.confirm(upload(cys_row), basis)) fails e and e.code == stale
  })
}

test "a donor can neither be shown a merge nor make one" {
  play(() => {
    (director, cy) = (director_with_lodwar_wells(), joined("cy"))
    (first, second) = (enter_cy(director), import_second_cy(director))
    seen = Seen.of(previewed(director, second, first))
    expect previewed(cy, second, first) fails e and e.kind is :forbidden
    expect cy.send(Server.merges.confirm(seen)) fails e and e.kind is :forbidden
    expect given(director).size == 2
  })
}

// ## The duplicate's name

// Enters Ann's gift, and a project with that description. Returns the other donors' ids.
fn enter_thanks(staff: TestClient, story: Prose, others: [Name]) -> List<Text> {
  _ = enter_anns_project(staff, ProjectDetails { ..lodwar_wells(), story }, [])
  others.map(name => staff.send(Server.donors.add(DonorDetails { name })))
}

test "a duplicate's name holds a release back through a restart and another merge, until it's passed" {
  play(() => {
    director = signed_in("admin")
    text: Prose = "With thanks to Mary Jones"
    ids = enter_thanks(director, text, ["Mary Jones", "Mary Smith", "M. Smith-Jones"])
    for kept in 1..=2 {
      merge(director, ids[kept - 1], ids[kept])
      kill()
      start([])
      expect matches(director) == [Match { text, donor_id: ids[kept], donor_name: "Mary Jones" }]
      expect release_all(director) fails e and e.code == "held_back"
    }

    _ = director.send(Server.rulings.pass(matches(director)[0]))
    release_all(director)
  })
}

test "a duplicate's name is found in its short form too" {
  play(() => {
    director = signed_in("admin")
    ids = enter_thanks(director, "", ["Jones, Dr Mary A.", "Mary Smith"])
    merge(director, ids[0], ids[1])
    expect release_all(director, "#MaryJones") fails e
      and e.message
        == "The letter names the donor Jones, Dr Mary A., whom other donors mustn't learn of."
  })
}

test "the kept donor can be sent the duplicate's name" {
  play(() => {
    director = signed_in("admin")
    project = ProjectDetails { ..lodwar_wells(), story: "With thanks to Mary Jones" }
    _ = director.send(Server.projects.add(project))
    jones = director.send(Server.donors.add(DonorDetails { name: "Mary Jones" }))
    smith = director.send(Server.donors.add(DonorDetails { name: "Mary Smith" }))
    _ = director.send(Server.gifts.add(gift(1_000, "2026-01-10"), smith))
    expect matches(director).size == 1
    merge(director, jones, smith)
    expect matches(director).is_empty()
    release_all(director)
  })
}

test "two records of one name have one match once they're merged" {
  play(() => {
    staff = signed_in("admin")
    ids = enter_thanks(staff, "With thanks to Cy Chen", ["Cy Chen", "Cy Chen"])
    expect matches(staff).size == 2
    merge(staff, ids[0], ids[1])
    expect matches(staff).size == 1
  })
}

test "each of a donor's names has its own row, to pass or withhold" with test_tabs {
  play(() => {
    director = signed_in("admin")
    project = ProjectDetails {
      ..well("Lodwar well", place: "Mary Jones Hall"),
      story: "Mary Jones, now Mary Smith",
    }

    (ann, _) = enter_anns_project(director, project, ["Mary Jones", "Mary Smith"])
    ids = director.send(Server.donors.list()).map(row => row.id)
    merge(director, ids[0], ids[1])
    tab = director.open_tab("/releases")
    expect tab.texts(css(".matches tbody td:nth-child(3)"))
      == ["Mary Jones", "Mary Smith", "Mary Jones"]
    tab.click("Withhold Mary Jones Hall")
    tab.click("Pass, as not meaning Mary Smith")
    expect tab.texts(css(".matches tbody td:nth-child(3)")) == ["Mary Jones"]
    tab.click("Pass, as not meaning Mary Jones")
    tab.click("Release 1 report")
    tab.click("Release")
    report = director.send(Server.reports.of_donor(ann, none)).shown
    expect report?.statement.projects[0].project.work.place == "(withheld)"
  })
}

const known_names: List<Name> = ["Mary Jones", "Cy Chen", "Dee Diaz", "Eve Eyre"]

type Slot = Int where 0 <= it < 3
type KnownName = Int where 0 <= it < known_names.size

// A donor who goes is replaced by a new one, who has the name `next`.
type NameStep =
  | merge(duplicate: Slot, kept: Slot, next: KnownName)
  | delete(Slot, next: KnownName)
  | rename(Slot, KnownName)
  | pass(Slot, KnownName)
  | restart

type NameSteps = List<NameStep> where it.size <= 12

data Person { id: Text, name: Name, merged: List<Name> = [], passed: List<Name> = [] }

fn new_person(staff: TestClient, name: Name) -> Person {
  Person { id: staff.send(Server.donors.add(DonorDetails { name })), name }
}

fn Person.holds_back(self, name: Name) -> Bool {
  (name == @name or @merged.has(name)) and not @passed.has(name)
}

test "over any history, the matches are the donors' own and merged names that haven't been passed" (
  steps: NameSteps,
) {
  set_time_limit(3m)
  play(() => {
    director = signed_in("admin")
    text: Prose = known_names.join(", ")
    _ = enter_thanks(director, text, [])
    var people = List.filled_by(3, i => new_person(director, known_names[i]))
    for step in [NameStep.merge(0, 1, 3)] + steps {
      match step {
        :merge(duplicate, kept, next) => if duplicate != kept {
          merge(director, people[duplicate].id, people[kept].id)
          gone = replace(edit people[duplicate], new_person(director, known_names[next]))
          people[kept].merged.extend(gone.merged + [gone.name])
        }
        :delete(slot, next) => {
          saved = director.send(Server.donors.one(people[slot].id))
          director.send(Server.donors.delete(Seen.of(saved)))
          people[slot] = new_person(director, known_names[next])
        }
        :rename(slot, name) => {
          was = DonorDetails { name: replace(edit people[slot].name, known_names[name]) }
          renaming = Edit.of(was, DonorDetails { name: known_names[name] })
          _ = director.send(Server.donors.update(people[slot].id, renaming))
        }
        :pass(slot, name) => if people[slot].holds_back(known_names[name]) {
          found = Match { text, donor_id: people[slot].id, donor_name: known_names[name] }
          _ = director.send(Server.rulings.pass(found))
          people[slot].passed.push(known_names[name])
        }
        :restart => {
          kill()
          start([])
        }
      }

      expected = people.flat_map(it => {
        known_names.filter(name => it.holds_back(name)).map(name => "{it.id} {name}")
      })

      expect matches(director).map(it => "{it.donor_id} {it.donor_name}").sorted()
        == expected.sorted()
    }
  })
}

// ## Undoing an import afterward

test "an undo deletes its gift whoever has it, and leaves the one donor with the address" {
  play(() => {
    staff = director_with_lodwar_wells()
    (first, second) = (enter_cy(staff), import_second_cy(staff))
    if each(true, false) { merge(staff, second, first) } else { merge(staff, first, second) }
    undo_newest_import(staff)
    expect given(staff) == ["Cy Chen <cy@example.com> 600.00"] and references(staff) == ["none"]
  })
}

test "an undo keeps its own new donor only if they've taken a duplicate's address" {
  play(() => {
    staff = director_with_lodwar_wells()
    has_address = each(true, false)
    details = if has_address { donor("Cy Chen") } else { DonorDetails { name: "Cy Chen" } }
    typed = staff.send(Server.donors.add(details))
    import_all(staff, ["R1,C Chen,,2026-02-01,600,,"])
    merge(staff, typed, staff.send(Server.donors.list())[1].id)
    kill()
    start([])
    undo_newest_import(staff)
    expect given(staff).join("") == if has_address { "C Chen <cy@example.com> 0.00" } else { "" }
  })
}

test "an undo keeps the new donor who ended up with an address, after two merges" {
  play(() => {
    staff = signed_in("admin")
    _ = enter_thanks(staff, "", [])
    cy = staff.send(Server.donors.add(donor("Cy Chen")))
    import_all(staff, ["R1,C Chen,,2026-02-01,50,,", "R2,Chen Cy,,2026-02-01,70,,"])
    [_, _, first, second] = staff.send(Server.donors.list()) else panic("there are four")
    merge(staff, cy, first.id)
    merge(staff, first.id, second.id)
    kill()
    start([])
    undo_newest_import(staff)
    expect given(staff) == ["Ann Abara <ann@example.com> 1000.00", "Chen Cy <cy@example.com> 0.00"]
  })
}

test "an undo that deletes the kept donor takes the duplicate's name out of the search" {
  play(() => {
    staff = signed_in("admin")
    ids = enter_thanks(staff, "With thanks to Mary Jones", ["Mary Jones"])
    import_all(staff, ["R1,Mary Smith,,2026-02-01,50,Peru,"])
    merge(staff, ids[0], staff.send(Server.donors.list())[2].id)
    expect matches(staff).size == 1
    undo_newest_import(staff)
    expect given(staff) == ["Ann Abara <ann@example.com> 1000.00"] and matches(staff).is_empty()
  })
}

// ## Crashes and races

const apart: List<Text> = ["Cy Chen <> 600.00", "Cy Chen <cy@example.com> 600.00"]
const merged: List<Text> = ["Cy Chen <cy@example.com> 1200.00"]

test "a merge is saved whole or not at all, even if the server crashes or its disk fails" {
  set_time_limit(3m)
  play(() => {
    staff = director_with_lodwar_wells()
    (first, second) = (enter_cy(staff), import_second_cy(staff))
    confirming = Server.merges.confirm(Seen.of(previewed(staff, second, first)))
    same_call = staff.with_header("idempotency-key", "first-merge")
    _ = simulate(() => same_call.post_call(confirming))
    expect given(staff) == apart or given(staff) == merged

    same_call.send(confirming)
    expect given(staff) == merged and references(staff) == ["none", "R1"]
  })
}

test "of a merge and a change that clashes with it at the same moment, only one is saved" {
  play(() => {
    (director, (sam, _)) = (director_with_lodwar_wells(), invited("sam", :staff))
    (first, second) = (enter_cy(sam), import_second_cy(sam))
    (seen, reversed) = (previewed(sam, second, first), previewed(director, first, second))
    opened = Seen.of(director.send(Server.releases.preview()).revision)
    rival = each(0..3)
    replies = simulate(only: [], () => tasks.map_index(2, i => {
      if i == 0 { return sam.post_call(Server.merges.confirm(Seen.of(seen))) }
      match rival {
        0 => director.post_call(Server.merges.confirm(Seen.of(reversed)))
        1 => director.post_call(Server.releases.release(opened, ""))
        else => director.post_call(Server.gifts.add(gift(5, "2026-03-01"), second))
      }
    }))

    expect replies.count(reply => reply.status() == 200) == 1
    if replies[0].status() == 200 or rival == 0 {
      expect given(sam) == merged
    } else if rival == 1 {
      expect given(sam) == apart
    } else {
      expect given(sam) == ["Cy Chen <> 600.00", "Cy Chen <cy@example.com> 605.00"]
    }
  })
}

// ## Through the page

// Picks the option at that position among those that the search finds.
fn show_merge(tab: BrowserTab, search: Str, position: Int = 0) {
  tab.click("Merge")
  tab.type("Donor to keep", search)
  for _ in 0..position { tab.press("down") }
  tab.press("enter")
  tab.click("Show the merge")
}

test "staff see both records, are asked, and end on the kept donor's screen" with test_tabs {
  play(() => {
    (director, (sam, _)) = (director_with_lodwar_wells(), invited("sam", :staff))
    (first, second) = (enter_cy(director), import_second_cy(director))
    _ = sam.send(Server.gifts.add(gift(25.50, "2026-03-01"), second))
    tab = sam.open_tab("/donors/{second}")
    show_merge(tab, "chen")
    expect tab.texts(css(".merge-side > *")) == [
      "Duplicate, to be removed", "Cy Chen", "cy@example.com", "2 gifts, $625.50 in all",
      "Kept", "Cy Chen", "No email address", "1 gift, $600 in all",
    ]
    expect tab.texts(css(".merge-outcome")) == [
      "The address that will remain is cy@example.com. Whoever signs in with it can read all of the reports for Cy Chen.",
    ]
    expect tab.is_focused("Cancel")
    tab.click("Cancel")
    expect given(sam).size == 2 and tab.count(css("dialog[open]")) == 0

    show_merge(tab, "chen")
    tab.click("Merge the records")
    expect tab.address() == "/donors/{first}" and tab.is_visible("The records have been merged.")
    expect tab.has_text(css("hgroup"), "cy@example.com") and tab.count(css("tbody tr")) == 3
    tab.click("Donors")
    expect tab.texts(css("tbody td"))[..3] == ["Cy Chen", "cy@example.com", "$1,225.50"]
    expect tab.count(css("tbody tr")) == 1
  })
}

test "the project's screen marks the merged gifts' well as a draft, until it's released"
    with test_tabs {
  play(() => {
    director = director_with_lodwar_wells()
    first = enter_cy(director)
    merge(director, import_second_cy(director), first)
    tab = director.open_tab("/projects")
    tab.click("Lodwar wells")
    expect tab.texts(css(".tiles .draft")) == ["1"] and tab.count(css(".bar-key")) == 1
    expect tab.attribute(css(".tiles"), "aria-label")
      == "1 of 3 wells credited, 1 in the next release"

    release_all(director)
    tab.reload()
    expect tab.texts(css(".tiles .filled")) == ["1"] and tab.count(css(".draft")) == 0
    expect tab.attribute(css(".tiles"), "aria-label") == "1 of 3 wells credited"
  })
}

test "staff are told which address is dropped, or that there will be none" with test_tabs {
  play(() => {
    staff = director_with_lodwar_wells()
    records = [
      donor("Old Abara"),
      donor("Ann Abara"),
      DonorDetails { name: "Dee Diaz" },
      DonorDetails { name: "Dee Diaz" },
      DonorDetails { name: "Dee Diaz" },
    ]
    ids = records.map(it => staff.send(Server.donors.add(it)))
    tab = staff.open_tab("/donors/{ids[0]}")
    show_merge(tab, "abara")
    expect tab.has_text(css(".merge-outcome"), "remain is ann@example.com.")
      and tab.has_text(css(".merge-outcome"), "old@example.com will be dropped.")

    // The other two read the same in the list, and either can be picked.
    position = each(0, 1)
    tab.visit("/donors/{ids[2]}")
    show_merge(tab, "dee", position: position)
    expect tab.is_visible("Dee Diaz will still have no email address.")
    tab.click("Merge the records")
    expect tab.address() == "/donors/{ids[3 + position]}"
  })
}

test "a merge is refused after a colleague's gift, and goes through when shown afresh"
    with test_tabs {
  play(() => {
    director = director_with_lodwar_wells()
    (_, second) = (enter_cy(director), import_second_cy(director))
    tab = invited("sam", :staff).0.open_tab("/donors/{second}")
    show_merge(tab, "chen")
    _ = director.send(Server.gifts.add(gift(5, "2026-03-01"), second))
    wait(1m)
    tab.click("Merge the records")
    expect tab.screen().contains("so nothing was merged") and given(director).size == 2

    tab.click("Show it again")
    expect tab.is_visible("2 gifts, $605 in all")
    tab.click("Merge the records")
    expect given(director) == ["Cy Chen <cy@example.com> 1205.00"]
  })
}

test "the dialog says why a record with a released report can't be the duplicate" with test_tabs {
  play(() => {
    director = director_with_lodwar_wells()
    first = enter_cy(director)
    release_all(director)
    _ = import_second_cy(director)
    tab = director.open_tab("/donors/{first}")
    show_merge(tab, "chen")
    expect tab.has_text(css("dialog"), "Merge the other record into this one instead.")
    expect not tab.is_visible("Merge the records")
  })
}

test "a merge whose reply is lost still ends on the kept donor's screen" with test_tabs {
  play(() => {
    staff = director_with_lodwar_wells()
    (first, second) = (enter_cy(staff), import_second_cy(staff))
    tab = staff.open_tab("/donors/{second}")
    show_merge(tab, "chen")
    tab.set_network(:lost_reply(1), only: "/_calls/merges/confirm")
    tab.click("Merge the records")
    wait(1m)
    expect given(staff) == merged and tab.address() == "/donors/{first}"
  })
}
