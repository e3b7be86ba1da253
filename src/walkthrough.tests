// Follows the example in README.md, press by press. If either changes, change the other.
import test_tabs { BrowserTab, css, open_tab }
import server/scenarios
import ./account { join_by_form, sign_in_by_form }
import ./main { play }

fn fill_in(tab: BrowserTab, entries: [(Str, Str)]) {
  for (label, text) in entries { tab.type(label, text) }
  tab.click("Save")
}

test "the example in README.md gives the figures that it says" with scenarios, test_tabs {
  set_time_limit(2m)
  play(() => {
    tab = open_tab("/")
    sign_in_by_form(tab, "admin", "a-password")
    tab.click("Projects")
    tab.click("Add a project")
    fill_in(tab, [
      ("Title", "Lodwar wells"), ("Finished on", "2026-03-01"), ("Place", "Kenya"),
      ("Purpose", "Water"), ("Cost", "3000"), ("Number of results", "3"),
      ("One is called", "well"), ("Several are called", "wells"),
    ])

    for (name, email, amount, received, place) in [
      ("Ann Abara", "ann@example.com", "1500", "2026-01-10", ""),
      ("Bo Berg", "bo@example.com", "2000", "2026-02-10", "Kenya"),
      ("Cy Chen", "", "400", "2026-01-05", "Nepal"),
    ] {
      tab.click("Donors")
      tab.click("Add a donor")
      fill_in(tab, [("Name", name), ("Email (optional)", email)])
      tab.click("Record a gift")
      fill_in(tab, [("Only in this place", place), ("Amount", amount), ("Received on", received)])
    }

    tab.click("Releases")
    expect tab.texts(css("tbody td")) == [
      "Ann Abara", "1 well", "$1,500", "$0",
      "Bo Berg", "1 well", "$1,500", "$500",
      "Cy Chen No email", "None", "$0", "$400",
    ]
    tab.click("Release 3 reports")
    tab.click("Release")
    tab.click("Overview")
    expect tab.texts(css(".outcomes .muted")) == ["2 credited · 1 uncredited"]

    tab.click("Donors")
    tab.click("Cy Chen")
    tab.click("Released reports")
    expect tab.is_visible("Your money is waiting for the right project.")
      and tab.is_visible("Print")

    tab.click("Sign out")
    join_by_form(tab, "bo")
    expect tab.is_visible("You paid for 1 well.")
    expect tab.texts(css(".stats dd")) == ["$2,000", "$1,500", "$500"]
    expect tab.is_visible(
      "Credited to you and to nobody else: no. 2. Another $500 went toward one more."
    )
    expect not tab.screen().contains("Abara") and not tab.screen().contains("Chen")
  })
}
