import calls { Edit }
import tasks
import test_tabs { BrowserTab, css }
import server/scenarios { TestClient, becomes_true, kill, start, wait }
import ./account { signed_in }
import ./gifts { SavedGift }
import ./main { play }
import ./people { invited }
import ./projects { SavedProject }
import ./records { DonorDetails, Name, ProjectDetails }
import ./samples {
  day, donor, enter_anns_project, enter_sample, gift, lodwar_wells, match_rows, matches,
  release_all, well, wells,
}
import ./donors
import ./rulings

with scenarios

fn drafted_names(staff: TestClient) -> List<Text> {
  staff.send(Server.releases.preview()).drafts.map(row => row.name)
}

// How much each release spent.
fn spending(staff: TestClient) -> List<Money> {
  staff.send(Server.releases.history()).map(release => release.spent)
}

test "a release takes every draft, and the next has only the donors with news" {
  play(() => {
    director = signed_in("admin")
    sample = enter_sample(director)
    expect drafted_names(director) == ["Ann Abara", "Bo Berg", "Cy Chen"]
    release_all(director)
    expect release_all(director) fails e and e.message == "There's nothing new to report."

    _ = director.send(Server.gifts.add(gift(75, "2027-01-01"), sample.bo))
    expect drafted_names(director) == ["Bo Berg"]
    row = copy director.send(Server.releases.preview()).drafts[0]
    expect row.newly_spent == 75 and row.newly_credited.map(tally => tally.count) == [1]
    release_all(director)
    expect drafted_names(director).is_empty()
    expect spending(director) == [13_020, 75]
  })
}

test "staff can't release" {
  play(() => {
    (sam, _) = invited("sam", :staff)
    _ = enter_sample(sam)
    expect not sam.send(Server.releases.preview()).may_release
    expect release_all(sam) fails e and e.message == "Only a director can release the reports."
  })
}

test "nothing is released if an entry has changed since the director looked" {
  play(() => {
    director = signed_in("admin")
    sample = enter_sample(director)
    seen = Seen.of(director.send(Server.releases.preview()).revision)
    match each(0..3) {
      0 => _ = director.send(Server.gifts.add(gift(1, "2020-01-01"), sample.cy))
      1 => _ = director.send(Server.projects.add(well("Lodwar well")))
      else => _ = director.send(
        Server.donors.update(
          sample.cy,
          Edit.of(DonorDetails { name: "Cy Chen" }, DonorDetails { name: "Cy" }),
        )
      )
    }

    expect director.send(Server.releases.release(seen, "")) fails e
      and e.code == "changed_elsewhere"
    expect spending(director).is_empty()
  })
}

test "of two directors who release at the same moment, only one does" {
  play(() => {
    directors = [signed_in("admin"), invited("dee", :director).0]
    _ = enter_sample(directors[0])
    seen = Seen.of(directors[0].send(Server.releases.preview()).revision)
    simulate(only: [], () => {
      replies = tasks.map_index(2, i => directors[i].post_call(Server.releases.release(seen, "")))
      expect replies.count(reply => reply.status() == 200) == 1
    })

    expect spending(directors[1]) == [13_020]
  })
}

test "of a release and a new restriction on one of its gifts, only one is saved" {
  play(() => {
    (director, (sam, _)) = (signed_in("admin"), invited("sam", :staff))
    id = enter_sample(sam).anns_gift
    seen = Seen.of(director.send(Server.releases.preview()).revision)
    redirected =
      Edit.of(gift(7_000, "2026-01-10", place: "kenya"), gift(7_000, "2026-01-10", place: "Peru"))
    replies = simulate(only: [], () => tasks.map_index(2, i => {
      if i == 0 { return director.post_call(Server.releases.release(seen, "")) }
      sam.post_call(Server.gifts.update(id, redirected))
    }))

    expect replies.count(reply => reply.status() == 200) == 1
    expect spending(sam) == if replies[0].status() == 200 { [13_020] } else { [] }
  })
}

test "a release is saved whole and once, even if the server crashes or its disk fails" {
  set_time_limit(3m)
  play(() => {
    director = signed_in("admin")
    _ = enter_sample(director)
    seen = Seen.of(director.send(Server.releases.preview()).revision)
    same_call = director.with_header("idempotency-key", "first-release")
    _ = simulate(() => same_call.post_call(Server.releases.release(seen, "")))
    expect (spending(director).size, drafted_names(director).size) is (0, 3) | (1, 0)

    same_call.send(Server.releases.release(seen, ""))
    expect spending(director) == [13_020] and drafted_names(director).is_empty()
  })
}

test "a released project can be reworded, but its figures stay" {
  play(() => {
    director = signed_in("admin")
    id = enter_sample(director).wells
    release_all(director)

    recounted = ProjectDetails { ..wells(), work: Work { ..wells().work, results: 5 } }
    expect director.send(Server.projects.update(id, Edit.of(wells(), recounted))) fails e
      and e.message.contains("only its title, date and description can change")
    deleting = Server.projects.delete(Seen.of(SavedProject { id, details: wells() }))
    expect director.send(deleting) fails e and e.message.contains("it can't be deleted")

    renamed = ProjectDetails { ..wells(), title: "Lodwar wells" }
    _ = director.send(Server.projects.update(id, Edit.of(wells(), renamed)))
    expect drafted_names(director).is_empty()
  })
}

test "a spent gift can be raised or freed, but not cut, redirected or deleted" {
  play(() => {
    director = signed_in("admin")
    id = enter_sample(director).anns_gift
    release_all(director)

    was = gift(7_000, "2026-01-10", place: "kenya")
    cut = Edit.of(was, gift(6_999.99, "2026-01-10", place: "kenya"))
    expect director.send(Server.gifts.update(id, cut)) fails e
      and e.message
        == "Released reports say that 7000.00 of this gift was spent, so it can't be less."
    redirected = Edit.of(was, gift(7_000, "2026-01-10", place: "Nepal"))
    expect director.send(Server.gifts.update(id, redirected)) fails e
      and e.message.contains("a restriction can be lifted, but not added or changed")
    expect director.send(Server.gifts.delete(Seen.of(SavedGift { id, details: was }))) fails e
      and e.message.contains("it can't be deleted")

    _ = director.send(Server.gifts.update(id, Edit.of(was, gift(7_100, "2026-01-10"))))
    release_all(director)
    expect spending(director) == [13_020, 100]
  })
}

test "nothing is released while a gift's restriction names another donor" {
  play(() => {
    director = signed_in("admin")
    ann = director.send(Server.donors.add(donor("Ann Abara")))
    _ = director.send(Server.donors.add(donor("Bo Berg")))
    named = each(
      gift(500, "2026-01-01", purpose: "Bo Berg Scholarship"),
      gift(500, "2026-01-01", place: "Bo Berg Hall"),
    )

    id = director.send(Server.gifts.add(named, ann))
    why = director.send(Server.releases.preview()).objection?.message else ""
    expect why.contains("The gift from Ann Abara on 2026-01-01")
      and why.contains("names the donor Bo Berg")
    expect release_all(director) fails e and e.message == why
    expect spending(director).is_empty()

    own_name = gift(500, "2026-01-01", purpose: "Ann Abara Scholarship")
    _ = director.send(Server.gifts.update(id, Edit.of(named, own_name)))
    release_all(director)
    expect spending(director) == [0]
  })
}

test "nothing is released while a project has a donor's name with no spaces around it" {
  play(() => {
    director = signed_in("admin")
    _ = enter_sample(director)
    (name, story) = each(
      ("王小明", "感谢王小明先生的捐赠"),
      ("山田 太郎", "山田太郎さんの井戸"),
      ("김민수", "김민수님의 우물"),
      ("สมชาย ใจดี", "ขอบคุณสมชาย ใจดีที่บริจาค"),
      ("דוד לוי", "תודה לדוד לוי"),
      ("Di Dunn", "感谢Di Dunn先生"),
      ("Di Dunn", "Di Dunn2026"),
    )

    _ = director.send(Server.donors.add(DonorDetails { name }))
    _ = director.send(Server.projects.add(ProjectDetails {
      ..wells(),
      story,
      finished: day("2020-01-01"),
    }))

    expect release_all(director) fails e and e.message.contains("names the donor {name}")
  })
}

test "a donor whose name is a project's purpose and then its place doesn't hold up a release" {
  play(() => {
    director = signed_in("admin")
    _ = enter_sample(director)
    _ = director.send(Server.donors.add(donor("Water Kenya")))
    expect director.send(Server.releases.preview()).objection is none
    release_all(director)
  })
}

test "a donor is found without their title or initial, and with their names run together" {
  play(() => {
    director = signed_in("admin")
    name: Name = each("Dr Bo Berg", "Bo A. Berg", "Berg, Bo", "Bo Berg")
    project = each(well("The Bo Berg well"), ProjectDetails { ..well("A well"), story: "#BoBerg" })
    _ = enter_anns_project(director, project, [name])
    expect release_all(director) fails e and e.message.contains("names the donor {name}")
  })
}

test "nothing is released while a project has names that differ only by punctuation" {
  play(() => {
    director = signed_in("admin")
    names: List<Name> = [
      "St Mary's School", "Acme U.K. Ltd", "JP Morgan", "Pat O'Brien", "Kings College",
    ]
    project = ProjectDetails {
      ..lodwar_wells(),
      title: "The St Marys School well",
      story: "Thanks to Acme UK Ltd, J.P. Morgan and Pat OBrien. King's College too",
    }

    _ = enter_anns_project(director, project, names)
    expect matches(director).map(it => it.donor_name) == names.map(name => Text(name))
    expect release_all(director) fails e and e.code == "held_back"
  })
}

test "a surname that's left alone doesn't hold up a release" {
  play(() => {
    director = signed_in("admin")
    _ = enter_anns_project(director, well("The Berg well"), ["Dr Berg"])
    release_all(director)
    expect spending(director) == [1_000]
  })
}

test "nothing is released while a donor's own name has another's in it" {
  play(() => {
    director = signed_in("admin")
    (ann, _) = enter_anns_project(director, well("Lodwar well"), ["Bo Berg"])
    (plain, widowed) = (donor("Ann Abara"), donor("Ann Abara, widow of Bo Berg"))
    _ = director.send(Server.donors.update(ann, Edit.of(plain, widowed)))
    expect release_all(director) fails e and e.message.contains("names the donor Bo Berg")

    _ = director.send(Server.donors.update(ann, Edit.of(widowed, plain)))
    release_all(director)
  })
}

test "two donors with the very same name hold nothing back" {
  play(() => {
    director = signed_in("admin")
    for _ in 0..2 {
      id = director.send(Server.donors.add(DonorDetails { name: "John Smith" }))
      _ = director.send(Server.gifts.add(gift(10, "2026-01-01"), id))
    }

    release_all(director)
    expect spending(director) == [0]
  })
}

// ## Through the page

test "a director reads the drafts, writes a letter and releases them" with test_tabs {
  play(() => {
    director = signed_in("admin")
    sample = enter_sample(director)
    tab = director.open_tab("/releases")
    expect tab.texts(css(".stats dd")) == ["3", "$13,020", "1"]
    expect tab.texts(css("tbody td")) == [
      "Ann Abara", "2 wells", "$7,000", "$0",
      "Bo Berg", "20 desks and 1 well", "$6,020", "$0",
      "Cy Chen No email", "None", "$0", "$900",
    ]

    tab.type("Your letter to donors (optional)", "Thank you all.")
    tab.click("Ann Abara")
    expect tab.is_visible("You paid for 2 wells.")
      and tab.has_text(css("blockquote"), "Thank you all.")
    tab.click("Close")
    tab.click("Release 3 reports")
    tab.click("Release")
    expect tab.screen().contains("There's nothing new to report.")
    expect tab.texts(css("tbody td"))[2..] == ["Director", "3", "$13,020"]

    tab.visit("/donors/{sample.cy}")
    tab.click("Draft")
    expect tab.is_visible("There's nothing new to tell this donor.")
    tab.click("Released reports")
    expect tab.is_visible("Your money is waiting for the right project.")
    expect tab.texts(css(".report .stats dd")) == ["$900", "$0", "$900"]
    expect tab.has_text(css("blockquote"), "Thank you all.")
  })
}

test "a director is stopped once if the drafts change while they're deciding" with test_tabs {
  play(() => {
    (director, (sam, _)) = (signed_in("admin"), invited("sam", :staff))
    sample = enter_sample(sam)
    tab = director.open_tab("/releases")
    tab.click("Release 3 reports")
    _ = sam.send(Server.gifts.add(gift(100, "2027-01-01"), sample.cy))
    expect becomes_true(15s, () => tab.screen().contains("$13,120"))
    tab.click("Release")
    expect tab.screen().contains("changed since") and spending(sam).is_empty()

    tab.click("Release 3 reports")
    tab.click("Release")
    expect spending(sam) == [13_120]
  })
}

test "a release whose reply is lost is made once" with test_tabs {
  play(() => {
    director = signed_in("admin")
    _ = enter_sample(director)
    tab = director.open_tab("/releases")
    tab.click("Release 3 reports")
    tab.set_network(:lost_reply(1))
    tab.click("Release")
    wait(45s)
    expect spending(director) == [13_020] and tab.screen().contains("There's nothing new")
    expect not tab.screen().contains("changed since")
  })
}

test "staff see the drafts, but no way to release them" with test_tabs {
  play(() => {
    (sam, _) = invited("sam", :staff)
    _ = enter_sample(sam)
    tab = sam.open_tab("/releases")
    expect tab.is_visible("These are waiting for a director to release them.")
    expect not tab.is_visible("Release 3 reports")
  })
}

test "nothing is released while a project or the letter names another donor" with test_tabs {
  play(() => {
    director = signed_in("admin")
    id = enter_sample(director).wells
    named = ProjectDetails { ..wells(), title: "The Ann Abara wells" }
    _ = director.send(Server.projects.update(id, Edit.of(wells(), named)))
    tab = director.open_tab("/releases")
    expect tab.has_text(css(".alert"), "“The Ann Abara wells” names the donor Ann Abara")
    expect not tab.is_visible("Release 3 reports")
    expect release_all(director) fails e and e.message.contains("names the donor Ann Abara")

    _ = director.send(Server.projects.update(id, Edit.of(named, wells())))
    tab.reload()
    tab.type("Your letter to donors (optional)", "Special thanks to Cy Chen.")
    tab.click("Release 3 reports")
    tab.click("Release")
    expect tab.screen().contains("The letter names the donor Cy Chen")
      and spending(director).is_empty()
    expect tab.texts(css(".matches tbody td"))[..3]
      == ["Special thanks to Cy Chen.", "The letter: text", "Cy Chen"]

    tab.type("Your letter to donors (optional)", "Thank you all.")
    expect tab.count(css(".matches")) == 0
  })
}

test "each text and donor is listed once, with everywhere that it is" with test_tabs {
  play(() => {
    (sam, _) = invited("sam", :staff)
    sample = enter_sample(sam)
    _ = sam.send(Server.donors.add(DonorDetails { name: "Water" }))
    story = "Ann Abara, Cy Chen and Cy Chen's family"
    _ = sam.send(Server.projects.update(sample.wells, Edit.of(wells(), ProjectDetails {
      ..wells(),
      story,
    })))

    // Both Ann and Bo have paid for the wells.
    expect sam.open_tab("/releases").texts(css(".matches tbody td")) == [
      story,
      "The project “Turkana wells”: description",
      "Ann Abara",
      story,
      "The project “Turkana wells”: description",
      "Cy Chen",
      "Water",
      "The project “Turkana wells”: purpose The gift from Cy Chen on 2026-03-10: purpose",
      "Water",
    ]
  })
}

// ## What the director last saw

fn reword(staff: TestClient, project_id: Str, story: Prose) {
  was = staff.send(Server.projects.one(project_id)).project.details
  _ = staff.send(Server.projects.update(project_id, Edit.of(was, ProjectDetails { ..was, story })))
}

fn read_anns_draft(director: TestClient) -> BrowserTab {
  tab = director.open_tab("/releases")
  tab.click("Ann Abara")
  tab.click("Close")
  tab
}

// Returns whether Ann's report went out. If it didn't, the director has to have been told why.
fn try_to_release(tab: BrowserTab, staff: TestClient) -> Bool {
  before = spending(staff).size
  tab.click("Release 1 report")
  tab.click("Release")
  is_released = spending(staff).size > before
  expect tab.screen().contains("The drafts have changed since you saw them") == not is_released
  is_released
}

test "passing a match doesn't hide an edit that was made while it was listed" with test_tabs {
  play(() => {
    (director, (sam, _)) = (signed_in("admin"), invited("sam", :staff))
    (_, project) = enter_anns_project(sam, lodwar_wells(), ["Lodwar"])
    tab = read_anns_draft(director)
    is_edited = each(true, false)
    if is_edited { reword(sam, project, "Unchecked") }
    wait(1m)
    tab.click("Pass, as not meaning Lodwar")
    if is_edited { expect not try_to_release(tab, sam) }
    expect try_to_release(tab, sam)
  })
}

test "a director is stopped once after a match has come and gone" with test_tabs {
  play(() => {
    (director, (sam, _)) = (signed_in("admin"), invited("sam", :staff))
    (_, project) = enter_anns_project(sam, lodwar_wells(), ["Bo Berg"])
    tab = read_anns_draft(director)
    reword(sam, project, "With thanks to Bo Berg")
    wait(1m)
    reword(sam, project, "With thanks to Mr Berg")
    wait(1m)
    expect not try_to_release(tab, sam)
    expect try_to_release(tab, sam)
  })
}

test "a director is told, and only once, of an edit that their screen hadn't heard of"
    with test_tabs {
  play(() => {
    (director, (sam, _)) = (signed_in("admin"), invited("sam", :staff))
    (_, project) = enter_anns_project(sam, lodwar_wells(), ["Bo Berg"])
    tab = read_anns_draft(director)
    is_match = each(true, false)
    reword(sam, project, if is_match { "With thanks to Bo Berg" } else { "Unchecked" })
    expect tab.count(css(".matches")) == 0
    expect not try_to_release(tab, sam)
    if is_match { tab.click("Pass, as not meaning Bo Berg") }
    expect try_to_release(tab, sam)
  })
}

test "a director's own pass counts once, even if its reply is lost or it's sent twice"
    with test_tabs {
  play(() => {
    (director, (sam, _)) = (signed_in("admin"), invited("sam", :staff))
    (_, project) = enter_anns_project(sam, lodwar_wells(), ["Lodwar"])
    tab = read_anns_draft(director)
    tab.set_network(each(:lost_reply(1), :late_reply(5s), :repeat(5s)))
    tab.click("Pass, as not meaning Lodwar")
    is_edited = each(true, false)
    if is_edited { reword(sam, project, "Unchecked") }
    wait(1m)
    expect try_to_release(tab, sam) == not is_edited
  })
}

test "a director isn't stopped by their own undo that's still on its way" with test_tabs {
  play(() => {
    director = signed_in("admin")
    _ = enter_anns_project(director, lodwar_wells(), ["Hope"])
    objection =
      director.send(Server.releases.check_letter("Hope")).objection else panic("it's a name")
    _ = director.send(Server.rulings.pass(objection.matches[0].found))
    tab = read_anns_draft(director)
    tab.set_network(:late_reply(1.5s))
    tab.click("Undo")
    expect tab.is_disabled("Release 1 report")
    wait(1m)
    expect try_to_release(tab, director)
  })
}

// Who makes a change: the director on the screen that they release from, or anyone anywhere else.
type Hand = own | other

type Event =
  | reword(names_a_donor: Bool)
  | give
  | empty_the_drafts_and_refill
  | pass(Hand)
  | withhold(Hand)
  | undo(Hand)
  | restart
  | release

type Events = List<Event> where it.size <= 8

// `is_unseen` is the model: whether there's been a change that wasn't the director's own, since
// they opened the screen or were last stopped.
type Sitting { tab: BrowserTab, dee: TestClient, ann: Text, project: Text, is_unseen: Bool = false }

// Returns false once the reports have been released.
fn Sitting.follow(edit self, event: Event, number: Int) -> Bool {
  match event {
    :reword(names_a_donor) => {
      reword(@dee, @project, if names_a_donor { "Bo Berg {number}" } else { "Mr Berg {number}" })
      @is_unseen = true
    }
    :give => {
      _ = @dee.send(Server.gifts.add(gift(5, "2026-06-01"), @ann))
      @is_unseen = true
    }
    :empty_the_drafts_and_refill => if match_rows(@dee).is_empty() {
      release_all(@dee)
      wait(1m)
      return @follow(:give, number)
    }
    :pass(hand) => if match_rows(@dee).first() is some(row) {
      if hand is :own {
        @tab.click("Pass, as not meaning {row.found.donor_name}")
      } else {
        _ = @dee.send(Server.rulings.pass(row.found))
        @is_unseen = true
      }
    }
    :withhold(hand) => if match_rows(@dee).any(row => row.can_withhold) {
      if hand is :own {
        @tab.click("Withhold Hope Valley")
      } else {
        _ = @dee.send(Server.rulings.withhold("Hope Valley"))
        @is_unseen = true
      }
    }
    :undo(hand) => if @dee.send(Server.rulings.list()).first() is some(row) {
      if hand is :own {
        @tab.click(css(".rulings tbody tr:first-child button"))
      } else {
        _ = @dee.send(Server.rulings.undo(row.id))
        @is_unseen = true
      }
    }
    :restart => {
      kill()
      start([])
    }
    :release => {
      while not match_rows(@dee).is_empty() { _ = @follow(:pass(:own), number) }
      expect try_to_release(@tab, @dee) == not @is_unseen
      return replace(edit @is_unseen, false)
    }
  }

  wait(1m)
  true
}

test "whatever the screen shows meanwhile, a director is stopped once for others' changes alone" (
  events: Events,
) with test_tabs {
  set_time_limit(5m)
  play(() => {
    (director, (dee, _)) = (signed_in("admin"), invited("dee", :director))
    (ann, project) =
      enter_anns_project(dee, well("Lodwar well", place: "Hope Valley"), ["Hope", "Bo Berg"])
    var sitting = Sitting { tab: read_anns_draft(director), dee, ann, project }
    for number, event in events + [Event.release, Event.release] {
      if not sitting.follow(event, number) { break }
    }
  })
}
