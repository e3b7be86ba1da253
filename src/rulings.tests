import calls { Edit }
import test_tabs { css }
import server/scenarios { TestClient }
import ./account { signed_in }
import ./donors
import ./gifts
import ./main { play }
import ./records { DonorDetails, Label, Name }
import ./reports
import ./samples { donor, enter_anns_project, gift, well }
import ./statements { ShownReport }

with scenarios

fn newest_report(staff: TestClient, donor_id: Str) -> ShownReport {
  staff.send(Server.reports.of_donor(donor_id, none)).shown else panic("they have no report")
}

// ## Passing

test "a director passes an innocent word, and the report goes out with it" with test_tabs {
  play(() => {
    director = signed_in("admin")
    (ann, _) = enter_anns_project(director, well("Wells of hope"), ["Hope"])
    tab = director.open_tab("/releases")
    expect not tab.screen().contains("fuller name")
    expect tab.texts(css(".matches tbody td"))
      == ["Wells of hope", "The project “Wells of hope”: title", "Hope", "Pass"]

    tab.click("Pass, as not meaning Hope")
    tab.click("Release 1 report")
    tab.click("Release")
    expect newest_report(director, ann).statement.projects[0].project.title == "Wells of hope"
  })
}

const field_count = 10

// Puts the text in one of the fields that Ann is sent. Returns her id and the letter.
fn enter_with(staff: TestClient, text: Label, field: Int, others: [Name]) -> (Text, Text) {
  var project = well("Lodwar well"), unspent = gift(50, "2026-02-01"), name: Name = "Ann Abara"
  var letter = ""
  match field {
    0 => project.work.place = text
    1 => project.work.purpose = text
    2 => project.work.singular = text
    3 => project.work.plural = text
    4 => unspent.restriction.place = text
    5 => unspent.restriction.purpose = text
    6 => project.title = text
    7 => project.story = text
    8 => name = text
    else => letter = text
  }

  (ann, _) = enter_anns_project(staff, project, others)
  _ = staff.send(Server.gifts.add(unspent, ann))
  renaming = Edit.of(donor("Ann Abara"), DonorDetails { ..donor("Ann Abara"), name })
  _ = staff.send(Server.donors.update(ann, renaming))
  (ann, letter)
}

test "wherever an innocent word is, it can be released with no record changed" with test_tabs {
  set_time_limit(5m)
  play(() => {
    director = signed_in("admin")
    (ann, letter) = enter_with(director, "New hope", each(0..field_count), ["Hope"])
    tab = director.open_tab("/releases")
    if not letter.is_empty() {
      tab.type("Your letter to donors (optional)", letter)
      tab.click("Release 1 report")
      tab.click("Release")
    }

    expect tab.texts(css(".matches tbody td:first-child")) == ["New hope"]
    tab.click("Pass, as not meaning Hope")
    tab.click("Release 1 report")
    tab.click("Release")
    expect director.post_call(Server.reports.of_donor(ann, none)).body.contains("New hope")
  })
}
