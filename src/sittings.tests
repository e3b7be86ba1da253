// A director releases only the drafts that they last saw, whatever happens while Releases is open.
import calls { Edit }
import test_tabs { BrowserTab, css }
import server/scenarios { TestClient, becomes_true, kill, start, wait }
import ./account { signed_in }
import ./gifts
import ./main { play }
import ./people { invited }
import ./projects
import ./records { ProjectDetails, Prose }
import ./releases
import ./rulings
import ./samples {
  enter_anns_project, enter_sample, gift, lodwar_wells, match_rows, release_all, spending, well,
}

with scenarios

fn reword(staff: TestClient, project_id: Str, story: Prose) {
  was = staff.send(Server.projects.one(project_id)).project.details
  _ = staff.send(Server.projects.update(project_id, Edit.of(was, ProjectDetails { ..was, story })))
}

fn read_anns_draft(director: TestClient) -> BrowserTab {
  tab = director.open_tab("/releases")
  tab.click("Ann Abara")
  tab.click("Close")
  tab
}

// Returns whether Ann's report went out. If it didn't, the director has to have been told why.
fn try_to_release(tab: BrowserTab, staff: TestClient) -> Bool {
  before = spending(staff).size
  tab.click("Release 1 report")
  tab.click("Release")
  is_released = spending(staff).size > before
  expect tab.screen().contains("The drafts have changed since you saw them") == not is_released
  is_released
}

test "a director is stopped once if the drafts change while they're deciding" with test_tabs {
  play(() => {
    (director, (sam, _)) = (signed_in("admin"), invited("sam", :staff))
    sample = enter_sample(sam)
    tab = director.open_tab("/releases")
    tab.click("Release 3 reports")
    _ = sam.send(Server.gifts.add(gift(100, "2027-01-01"), sample.cy))
    expect becomes_true(15s, () => tab.screen().contains("$13,120"))
    tab.click("Release")
    expect tab.screen().contains("changed since") and spending(sam).is_empty()

    tab.click("Release 3 reports")
    tab.click("Release")
    expect spending(sam) == [13_120]
  })
}

test "passing a match doesn't hide an edit that was made while it was listed" with test_tabs {
  play(() => {
    (director, (sam, _)) = (signed_in("admin"), invited("sam", :staff))
    (_, project) = enter_anns_project(sam, lodwar_wells(), ["Lodwar"])
    tab = read_anns_draft(director)
    is_edited = each(true, false)
    if is_edited { reword(sam, project, "Unchecked") }
    wait(1m)
    tab.click("Pass, as not meaning Lodwar")
    if is_edited { expect not try_to_release(tab, sam) }
    expect try_to_release(tab, sam)
  })
}

test "a director is stopped once after a match has come and gone" with test_tabs {
  play(() => {
    (director, (sam, _)) = (signed_in("admin"), invited("sam", :staff))
    (_, project) = enter_anns_project(sam, lodwar_wells(), ["Bo Berg"])
    tab = read_anns_draft(director)
    reword(sam, project, "With thanks to Bo Berg")
    wait(1m)
    reword(sam, project, "With thanks to Mr Berg")
    wait(1m)
    expect not try_to_release(tab, sam)
    expect try_to_release(tab, sam)
  })
}

test "a director is told, and only once, of an edit that their screen hadn't heard of"
    with test_tabs {
  play(() => {
    (director, (sam, _)) = (signed_in("admin"), invited("sam", :staff))
    (_, project) = enter_anns_project(sam, lodwar_wells(), ["Bo Berg"])
    tab = read_anns_draft(director)
    is_match = each(true, false)
    reword(sam, project, if is_match { "With thanks to Bo Berg" } else { "Unchecked" })
    expect tab.count(css(".matches")) == 0
    expect not try_to_release(tab, sam)
    if is_match { tab.click("Pass, as not meaning Bo Berg") }
    expect try_to_release(tab, sam)
  })
}

test "a director's own pass counts once, even if its reply is lost or it's sent twice"
    with test_tabs {
  play(() => {
    (director, (sam, _)) = (signed_in("admin"), invited("sam", :staff))
    (_, project) = enter_anns_project(sam, lodwar_wells(), ["Lodwar"])
    tab = read_anns_draft(director)
    tab.set_network(each(:lost_reply(1), :late_reply(5s), :repeat(5s)))
    tab.click("Pass, as not meaning Lodwar")
    is_edited = each(true, false)
    if is_edited { reword(sam, project, "Unchecked") }
    wait(1m)
    expect try_to_release(tab, sam) == not is_edited
  })
}

test "a director isn't stopped by their own undo that's still on its way" with test_tabs {
  play(() => {
    director = signed_in("admin")
    _ = enter_anns_project(director, lodwar_wells(), ["Hope"])
    objection =
      director.send(Server.releases.check_letter("Hope")).objection else panic("it's a name")
    _ = director.send(Server.rulings.pass(objection.matches[0].found))
    tab = read_anns_draft(director)
    tab.set_network(:late_reply(1.5s))
    tab.click("Undo")
    expect tab.is_disabled("Release 1 report")
    wait(1m)
    expect try_to_release(tab, director)
  })
}

// ## Generated sittings

// Who makes a change: the director on the screen that they release from, or anyone anywhere else.
type Hand = own | other

type Event =
  | reword(names_a_donor: Bool)
  | give
  | empty_the_drafts_and_refill
  | pass(Hand)
  | withhold(Hand)
  | undo(Hand)
  | restart
  | release

type Events = List<Event> where it.size <= 8

// `is_unseen` is the model: whether there's been a change that wasn't the director's own, since
// they opened the screen or were last stopped.
type Sitting { tab: BrowserTab, dee: TestClient, ann: Text, project: Text, is_unseen: Bool = false }

// Returns false once the reports have been released.
fn Sitting.follow(edit self, event: Event, number: Int) -> Bool {
  match event {
    :reword(names_a_donor) => {
      reword(@dee, @project, if names_a_donor { "Bo Berg {number}" } else { "Mr Berg {number}" })
      @is_unseen = true
    }
    :give => {
      _ = @dee.send(Server.gifts.add(gift(5, "2026-06-01"), @ann))
      @is_unseen = true
    }
    :empty_the_drafts_and_refill => if match_rows(@dee).is_empty() {
      release_all(@dee)
      wait(1m)
      return @follow(:give, number)
    }
    :pass(hand) => if match_rows(@dee).first() is some(row) {
      if hand is :own {
        @tab.click("Pass, as not meaning {row.found.donor_name}")
      } else {
        _ = @dee.send(Server.rulings.pass(row.found))
        @is_unseen = true
      }
    }
    :withhold(hand) => if match_rows(@dee).any(row => row.can_withhold) {
      if hand is :own {
        @tab.click("Withhold Hope Valley")
      } else {
        _ = @dee.send(Server.rulings.withhold("Hope Valley"))
        @is_unseen = true
      }
    }
    :undo(hand) => if @dee.send(Server.rulings.list()).first() is some(row) {
      if hand is :own {
        @tab.click(css(".rulings tbody tr:first-child button"))
      } else {
        _ = @dee.send(Server.rulings.undo(row.id))
        @is_unseen = true
      }
    }
    :restart => {
      kill()
      start([])
    }
    :release => {
      while not match_rows(@dee).is_empty() { _ = @follow(:pass(:own), number) }
      expect try_to_release(@tab, @dee) == not @is_unseen
      return replace(edit @is_unseen, false)
    }
  }

  wait(1m)
  true
}

test "whatever the screen shows meanwhile, a director is stopped once for others' changes alone" (
  events: Events,
) with test_tabs {
  set_time_limit(5m)
  play(() => {
    (director, (dee, _)) = (signed_in("admin"), invited("dee", :director))
    (ann, project) =
      enter_anns_project(dee, well("Lodwar well", place: "Hope Valley"), ["Hope", "Bo Berg"])
    var sitting = Sitting { tab: read_anns_draft(director), dee, ann, project }
    for number, event in events + [Event.release, Event.release] {
      if not sitting.follow(event, number) { break }
    }
  })
}
