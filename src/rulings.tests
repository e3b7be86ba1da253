import calls { Edit, Seen }
import tasks
import test_tabs { css }
import server/scenarios { TestClient, becomes_true, kill, start }
import ../share/revisions { revision_step }
import ./account { joined, signed_in }
import ./donors
import ./gifts
import ./main { play }
import ./people { invited }
import ./projects
import ./records { DonorDetails, Label, Name, ProjectDetails }
import ./releases
import ./reports
import ./samples {
  donor, enter_anns_project, gift, lodwar_wells, match_rows, matches, release_all, well,
}
import ./statements { ShownReport, Statement }

with scenarios

fn newest_report(staff: TestClient, donor_id: Str) -> ShownReport {
  staff.send(Server.reports.of_donor(donor_id, none)).shown else panic("they have no report")
}

fn pass_first(director: TestClient) { _ = director.send(Server.rulings.pass(matches(director)[0])) }

fn undo_first(director: TestClient) {
  _ = director.send(Server.rulings.undo(director.send(Server.rulings.list())[0].id))
}

fn give_more(staff: TestClient, donor_id: Str) {
  _ = staff.send(Server.gifts.add(gift(50, "2026-06-01"), donor_id))
}

fn has_drafts(staff: TestClient) -> Bool {
  not staff.send(Server.releases.preview()).drafts.is_empty()
}

// ## Passing

test "a pass lasts through releases and restarts, but only covers that text" {
  play(() => {
    (director, (sam, _)) = (signed_in("admin"), invited("sam", :staff))
    (ann, project) = enter_anns_project(sam, well("Wells of hope"), ["Hope"])
    expect matches(sam).size == 1
    expect pass_first(sam) fails e and e.kind is :forbidden
    pass_first(director)
    expect undo_first(sam) fails e and e.kind is :forbidden
    release_all(director)

    kill()
    start([])
    give_more(sam, ann)
    release_all(director)
    expect newest_report(sam, ann).issue.number == 2

    title: Name = each("Thanks to Hope", "Wells of Hope")
    _ = sam.send(Server.projects.update(project, Edit.of(well("Wells of hope"), well(title))))
    give_more(sam, ann)
    expect release_all(director) fails e and e.message.contains("“{title}” names the donor Hope")
  })
}

test "a pass only covers that donor" {
  play(() => {
    director = signed_in("admin")
    project = ProjectDetails { ..well("Lodwar well"), story: "Bo Berg brought hope" }
    _ = enter_anns_project(director, project, ["Hope", each("Bo Berg", "Hope")])
    [other, hopes] = matches(director) else panic("there are two matches")
    expect hopes.donor_name == "Hope"
    _ = director.send(Server.rulings.pass(hopes))
    expect matches(director) == [other]
    expect release_all(director) fails e
      and e.message.contains("names the donor {other.donor_name}")
  })
}

test "a pass only covers a donor under that recorded name" {
  play(() => {
    director = signed_in("admin")
    _ = enter_anns_project(director, well("The New Hope well"), ["New Hope"])
    [found] = matches(director) else panic("there's one match")
    is_in_time = each(true, false)
    if is_in_time { pass_first(director) }
    renaming = Edit.of(DonorDetails { name: "New Hope" }, DonorDetails { name: "Dr New Hope" })
    _ = director.send(Server.donors.update(found.donor_id, renaming))
    expect director.send(Server.rulings.pass(found)) fails e and e.message.contains("no longer")
    expect matches(director) == [Match { ..found, donor_name: "Dr New Hope" }]
  })
}

test "John Smith Jr. gets his report once his name is passed, and no other when that's undone" {
  play(() => {
    director = signed_in("admin")
    _ = director.send(Server.donors.add(DonorDetails { name: "John Smith" }))
    junior = director.send(Server.donors.add(DonorDetails { name: "John Smith Jr." }))
    give_more(director, junior)
    expect release_all(director) fails e
      and e.message.contains("The record of John Smith Jr. names the donor John Smith,")
    pass_first(director)
    release_all(director)

    undo_first(director)
    expect newest_report(director, junior).statement.donor_name == "John Smith Jr."
    expect not has_drafts(director)
  })
}

test "making a pass or undoing one changes the drafts that a director saw" {
  play(() => {
    (director, (dee, _)) = (signed_in("admin"), invited("dee", :director))
    _ = enter_anns_project(director, well("Wells of hope"), ["Hope"])
    for is_undoing in [false, true] {
      seen = Seen.of(director.send(Server.releases.preview()).revision)
      if is_undoing { undo_first(dee) } else { pass_first(director) }
      expect director.send(Server.releases.release(seen, "")) fails e
        and e.code == "changed_elsewhere"
    }

    expect director.send(Server.releases.history()).is_empty() and matches(director).size == 1
  })
}

test "each ruling returns the revision that it was made on, and moves that on by one step" {
  play(() => {
    director = signed_in("admin")
    _ = enter_anns_project(director, well("Wells of hope", place: "Cape Hope"), ["Hope"])
    for kind in ["pass", "withhold", "undo"] {
      before = director.send(Server.releases.preview()).revision
      made_on = director.send(match kind {
        "pass" => Server.rulings.pass(matches(director)[0])
        "withhold" => Server.rulings.withhold("Cape Hope")
        else => Server.rulings.undo(director.send(Server.rulings.list())[0].id)
      })

      expect made_on == before
      expect director.send(Server.releases.preview()).revision == made_on + revision_step
    }
  })
}

test "if two directors pass a match at the same moment, there's one pass to undo" {
  play(() => {
    directors = [signed_in("admin"), invited("dee", :director).0]
    _ = enter_anns_project(directors[0], well("Wells of hope"), ["Hope"])
    [found] = matches(directors[0]) else panic("there's one match")
    simulate(only: [], () => {
      replies = tasks.map_index(2, i => directors[i].post_call(Server.rulings.pass(found)))
      expect replies.count(reply => reply.status() == 200) == 1
    })

    undo_first(directors[1])
    expect matches(directors[0]) == [found]
  })
}

test "a director passes an innocent word, and the report goes out with it" with test_tabs {
  play(() => {
    director = signed_in("admin")
    (ann, _) = enter_anns_project(director, well("Wells of hope"), ["Hope"])
    tab = director.open_tab("/releases")
    expect not tab.screen().contains("fuller name")
    expect tab.texts(css(".matches tbody td"))
      == ["Wells of hope", "The project “Wells of hope”: title", "Hope", "Pass"]

    tab.click("Pass, as not meaning Hope")
    tab.click("Release 1 report")
    tab.click("Release")
    expect newest_report(director, ann).statement.projects[0].project.title == "Wells of hope"
  })
}

test "staff see the matches and who passed one, but can't decide" with test_tabs {
  play(() => {
    (director, (sam, _)) = (signed_in("admin"), invited("sam", :staff))
    _ = enter_anns_project(sam, well("Hope and joy"), ["Hope", "Joy"])
    pass_first(director)
    tab = sam.open_tab("/releases")
    expect tab.texts(css(".matches tbody td"))
      == ["Hope and joy", "The project “Hope and joy”: title", "Joy"]
    expect tab.texts(css(".rulings tbody td"))[..3]
      == ["Hope and joy", "Passed, as not meaning Hope", "Director"]
    expect tab.count(css(".rulings tbody button")) == 0
  })
}

test "a director's release is stopped if another undoes a pass meanwhile" with test_tabs {
  play(() => {
    (director, (dee, _)) = (signed_in("admin"), invited("dee", :director))
    _ = enter_anns_project(director, well("Wells of hope"), ["Hope"])
    tab = director.open_tab("/releases")
    tab.click("Pass, as not meaning Hope")
    tab.click("Release 1 report")
    dee.open_tab("/releases").click(css(".rulings tbody button"))
    expect becomes_true(15s, () => tab.count(css(".matches tbody tr")) == 1)
    expect tab.screen().contains("changed before you could answer “Release 1 report?”")
      and tab.is_visible("Pass, as not meaning Hope")
    expect director.send(Server.releases.history()).is_empty()
  })
}

// Each text that Ann is sent. The labels are the ones that a release can fix for good.
table SentField   | is_label: Bool {
  project_place   | true
  project_purpose | true
  singular        | true
  plural          | true
  gift_place      | true
  gift_purpose    | true
  title           | false
  story           | false
  own_name        | false
  letter          | false
}

const label_fields: List<SentField> = SentField.all.filter(field => field.is_label)

// Enters Ann's project and gifts, with the text in that field. Returns her id and the letter.
fn enter_with(staff: TestClient, text: Label, field: SentField, others: [Name]) -> (Text, Text) {
  var project = well("Lodwar well"), unspent = gift(50, "2026-02-01"), name: Name = "Ann Abara"
  var letter = ""
  match field {
    :project_place => project.work.place = text
    :project_purpose => project.work.purpose = text
    :singular => project.work.singular = text
    :plural => project.work.plural = text
    :gift_place => unspent.restriction.place = text
    :gift_purpose => unspent.restriction.purpose = text
    :title => project.title = text
    :story => project.story = text
    :own_name => name = text
    :letter => letter = text
  }

  (ann, _) = enter_anns_project(staff, project, others)
  _ = staff.send(Server.gifts.add(unspent, ann))
  renaming = Edit.of(donor("Ann Abara"), DonorDetails { ..donor("Ann Abara"), name })
  _ = staff.send(Server.donors.update(ann, renaming))
  (ann, letter)
}

test "wherever an innocent word is, it can be released with no record changed" with test_tabs {
  set_time_limit(5m)
  play(() => {
    director = signed_in("admin")
    (ann, letter) = enter_with(director, "New hope", each(SentField.all), ["Hope"])
    tab = director.open_tab("/releases")
    if not letter.is_empty() {
      tab.type("Your letter to donors (optional)", letter)
      tab.click("Release 1 report")
      tab.click("Release")
    }

    expect tab.texts(css(".matches tbody td:first-child")) == ["New hope"]
    tab.click("Pass, as not meaning Hope")
    tab.click("Release 1 report")
    tab.click("Release")
    expect director.post_call(Server.reports.of_donor(ann, none)).body.contains("New hope")
  })
}

// ## Withholding

test "only a director withholds, and only a place, a purpose or what results are called" {
  play(() => {
    (director, (sam, _)) = (signed_in("admin"), invited("sam", :staff))
    field = each(SentField.all)
    _ = enter_with(sam, "Bo Berg Hall", field, ["Bo Berg"])
    call = Server.rulings.withhold("Bo Berg Hall")
    expect sam.send(call) fails e and e.kind is :forbidden
    expect director.post_call(call).status() == if field.is_label { 200 } else { 400 }
  })
}

test "a withheld text still holds a release back as a title, or with other capitals" {
  play(() => {
    director = signed_in("admin")
    (ann, _) =
      enter_anns_project(director, well("Bo Berg Hall", place: "Bo Berg Hall"), ["Bo Berg"])
    _ = director.send(Server.gifts.add(gift(50, "2026-06-01", place: "BO BERG HALL"), ann))
    _ = director.send(Server.rulings.withhold("Bo Berg Hall"))
    rows = match_rows(director)
    expect rows.map(row => row.spots.join(", "))
      == ["The gift from Ann Abara on 2026-06-01: place", "The project “Bo Berg Hall”: title"]
    expect rows.map(row => row.can_withhold) == [true, false]
  })
}

test "a donor who is recorded as Withheld is passed, since withholding again wouldn't help" {
  play(() => {
    director = signed_in("admin")
    _ = enter_with(director, "Bo Berg Hall", :project_place, ["Bo Berg", "Withheld"])
    _ = director.send(Server.rulings.withhold("Bo Berg Hall"))
    expect director.send(Server.rulings.withhold("(withheld)")) fails e and e.kind is :invalid
    pass_first(director)
    release_all(director)
  })
}

test "withholding or undoing it changes the drafts, but gives nobody a new report" {
  play(() => {
    director = signed_in("admin")
    (ann, _) = enter_with(director, "Bo Berg Hall", each(label_fields), [])
    release_all(director)
    _ = director.send(Server.donors.add(donor("Bo Berg")))
    cy = director.send(Server.donors.add(donor("Cy Chen")))
    _ = director.send(Server.gifts.add(gift(5, "2026-06-01", place: "Bo Berg Hall"), cy))

    seen = Seen.of(director.send(Server.releases.preview()).revision)
    _ = director.send(Server.rulings.withhold("Bo Berg Hall"))
    expect director.send(Server.releases.release(seen, "")) fails e
      and e.code == "changed_elsewhere"
    release_all(director)
    expect newest_report(director, ann).issue.number == 1

    kill()
    start([])
    give_more(director, ann)
    release_all(director)
    withheld = newest_report(director, ann)
    expect values_in(withheld.statement).has("(withheld)") and not has_drafts(director)
    undo_first(director)
    expect newest_report(director, ann) == withheld and not has_drafts(director)
  })
}

test "a restriction that's changed from one withheld text to another is still news" {
  play(() => {
    director = signed_in("admin")
    (ann, _) = enter_anns_project(director, well("Lodwar well", place: "Bo Berg Hall"), ["Bo Berg"])
    (was, now) =
      (gift(5, "2026-06-01", place: "Bo Berg Park"), gift(5, "2026-06-01", place: "Bo Berg Hall"))
    id = director.send(Server.gifts.add(was, ann))
    for found in matches(director) { _ = director.send(Server.rulings.withhold(found.text)) }
    release_all(director)
    _ = director.send(Server.gifts.update(id, Edit.of(was, now)))
    expect has_drafts(director)
  })
}

test "a withheld purpose stays in the staff's spreadsheet of payments" {
  play(() => {
    director = signed_in("admin")
    var project = lodwar_wells()
    project.work.purpose = "Bo Berg Fund"
    (ann, _) = enter_anns_project(director, project, ["Bo Berg"])
    _ = director.send(Server.rulings.withhold("Bo Berg Fund"))
    release_all(director)
    expect newest_report(director, ann).statement.projects[0].project.work.purpose == "(withheld)"
    expect director.get("/payments.csv").body.lines()[1..]
      == ["1,Ann Abara,2026-01-10,1000.00,,,Lodwar wells,Kenya,Bo Berg Fund,1000.00"]
  })
}

test "a director withholds a name that can't be reworded" with test_tabs {
  play(() => {
    (director, reader) = (signed_in("admin"), joined("ann"))
    var scholarship = well("Lodwar well")
    scholarship.work.purpose = "Bo Berg Scholarship"
    project = director.send(Server.projects.add(scholarship))
    ann = director.send(Server.donors.add(donor("Ann Abara")))
    _ = director.send(
      Server.gifts.add(gift(1_000, "2026-01-10", purpose: "Bo Berg Scholarship"), ann)
    )
    release_all(director)
    first = reader.send(Server.reports.mine(1)).shown

    _ = director.send(Server.donors.add(donor("Bo Berg")))
    give_more(director, ann)
    tab = director.open_tab("/releases")
    tab.click("Withhold Bo Berg Scholarship")
    expect tab.texts(css(".rulings tbody td"))[..3]
      == ["Bo Berg Scholarship", "Withheld", "Director"]
    tab.click("Release 1 report")
    tab.click("Release")

    second = reader.open_tab("/reports")
    expect second.has_text(css(".project-card"), "(withheld) in Kenya")
    expect second.is_visible("Credited to you and to nobody else: no. 1.")
    expect second.texts(css(".stats dd")) == ["$1,050", "$1,000", "$50"]
    expect second.texts(css("tbody td:nth-child(2)")) == ["(withheld), anywhere", "Unrestricted"]
    expect reader.send(Server.reports.mine(1)).shown == first

    tab.visit("/projects/{project}")
    expect tab.screen().contains("Bo Berg Scholarship")
  })
}

test "a name can be kept out of any field that can't be reworded" with test_tabs {
  set_time_limit(5m)
  play(() => {
    (director, reader) = (signed_in("admin"), joined("ann"))
    (ann, _) = enter_with(director, "Bo Berg Hall", each(label_fields), [])
    release_all(director)
    _ = director.send(Server.donors.add(donor("Bo Berg")))
    give_more(director, ann)
    draft = director.send(Server.reports.draft(ann)).statement else panic("she has news")

    tab = director.open_tab("/releases")
    tab.click("Withhold Bo Berg Hall")
    release_all(director)
    expect not reader.post_call(Server.reports.mine(none)).body.contains("Berg")
    expect values_in(newest_report(director, ann).statement)
      == values_in(draft).map(it => if it == "Bo Berg Hall" { Text("(withheld)") } else { copy it })
  })
}

data Sent { statement: Statement }
Sent is fields.Fields

// Every text and figure in the statement.
fn values_in(statement: Statement) -> List<Text> {
  fields.values(Sent { statement }).map(it => it.text)
}
