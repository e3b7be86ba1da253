import test_tabs { css }
import server/scenarios { TestClient }
import ./account { signed_in }
import ./main { play }
import ./reports
import ./samples { enter_anns_project, well }
import ./statements { ShownReport }

with scenarios

fn newest_report(staff: TestClient, donor_id: Str) -> ShownReport {
  staff.send(Server.reports.of_donor(donor_id, none)).shown else panic("they have no report")
}

// ## Passing

test "a director passes an innocent word, and the report goes out with it" with test_tabs {
  play(() => {
    director = signed_in("admin")
    (ann, _) = enter_anns_project(director, well("Wells of hope"), ["Hope"])
    tab = director.open_tab("/releases")
    expect not tab.screen().contains("fuller name")
    expect tab.texts(css(".matches tbody td"))
      == ["Wells of hope", "The project “Wells of hope”: title", "Hope", "Pass"]

    tab.click("Pass, as not meaning Hope")
    tab.click("Release 1 report")
    tab.click("Release")
    expect newest_report(director, ann).statement.projects[0].project.title == "Wells of hope"
  })
}
