import test_tabs { css }
import server/scenarios
import ./account { signed_in }
import ./gifts
import ./main { play }
import ./projects
import ./records { ProjectDetails }
import ./samples { enter_sample, gift, release_all, wells }

with scenarios, test_tabs

test "a new charity is shown where to begin" {
  play(() => {
    tab = signed_in("admin").open_tab("/")
    expect tab.is_visible("Enter your projects") and tab.count(css(".stats")) == 0
  })
}

test "the overview adds up the money, the results and what's waiting" {
  play(() => {
    director = signed_in("admin")
    sample = enter_sample(director)
    release_all(director)
    elsewhere = ProjectDetails {
      ..wells(),
      title: "Farm wells",
      work: Work { ..wells().work, purpose: "Farms" },
    }

    _ = director.send(Server.projects.add(elsewhere))
    _ = director.send(Server.gifts.add(gift(3_000, "2027-01-01", purpose: "farms"), sample.ann))
    _ = director.send(Server.gifts.add(gift(80, "2027-01-01", purpose: "WATER"), sample.ann))
    _ = director.send(Server.gifts.add(gift(3_000, "2027-01-01", place: "Peru"), sample.bo))

    tab = director.open_tab("/")
    expect tab.is_visible("2 reports are waiting to be released.")
    expect tab.texts(css(".stats dd")) == ["$20,000", "$16,020", "$3,980", "$17,980"]
    expect tab.attribute(css("[role=img] .released"), "style")?.contains("width: 65.1") == true
    expect tab.attribute(css(".bar[role=img] .draft"), "style")?.contains("width: 15%") == true
    expect tab.texts(css(".outcomes p"))
      == ["200 desks", "20 credited · 180 uncredited", "8 wells", "4 credited · 4 uncredited"]

    // Three of the wells have been released, and so have all 20 desks.
    expect tab.attribute(css(".outcomes li:last-child .filled:not(.draft)"), "style")
      == "left: 0%; width: 37.5%;"
    expect tab.attribute(css(".outcomes .draft"), "style") == "left: 37.5%; width: 12.5%;"
    expect tab.texts(css(".list .number")) == ["$3,000", "$980"]
    expect tab.texts(css(".list small")) == ["1 gift", "2 gifts"]
  })
}
