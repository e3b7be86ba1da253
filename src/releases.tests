import calls { Edit }
import tasks
import test_tabs { css }
import server/scenarios { wait }
import ./account { signed_in }
import ./donors
import ./gifts
import ./main { play }
import ./people { invited }
import ./projects
import ./records { DonorDetails }
import ./samples { drafted_names, enter_sample, gift, release_all, spending, well }

with scenarios

test "a release takes every draft, and the next has only the donors with news" {
  play(() => {
    director = signed_in("admin")
    sample = enter_sample(director)
    expect drafted_names(director) == ["Ann Abara", "Bo Berg", "Cy Chen"]
    release_all(director)
    expect release_all(director) fails e and e.message == "There's nothing new to report."

    _ = director.send(Server.gifts.add(gift(75, "2027-01-01"), sample.bo))
    expect drafted_names(director) == ["Bo Berg"]
    row = copy director.send(Server.releases.preview()).drafts[0]
    expect row.newly_spent == 75 and row.newly_credited.map(tally => tally.count) == [1]
    release_all(director)
    expect drafted_names(director).is_empty()
    expect spending(director) == [13_020, 75]
  })
}

test "staff can't release" {
  play(() => {
    (sam, _) = invited("sam", :staff)
    _ = enter_sample(sam)
    expect not sam.send(Server.releases.preview()).may_release
    expect release_all(sam) fails e and e.message == "Only a director can release the reports."
  })
}

test "nothing is released if an entry has changed since the director looked" {
  play(() => {
    director = signed_in("admin")
    sample = enter_sample(director)
    seen = Seen.of(director.send(Server.releases.preview()).revision)
    match each(0..3) {
      0 => _ = director.send(Server.gifts.add(gift(1, "2020-01-01"), sample.cy))
      1 => _ = director.send(Server.projects.add(well("Lodwar well")))
      else => _ = director.send(
        Server.donors.update(
          sample.cy,
          Edit.of(DonorDetails { name: "Cy Chen" }, DonorDetails { name: "Cy" }),
        )
      )
    }

    expect director.send(Server.releases.release(seen, "")) fails e
      and e.code == "changed_elsewhere"
    expect spending(director).is_empty()
  })
}

test "of two directors who release at the same moment, only one does" {
  play(() => {
    directors = [signed_in("admin"), invited("dee", :director).0]
    _ = enter_sample(directors[0])
    seen = Seen.of(directors[0].send(Server.releases.preview()).revision)
    simulate(only: [], () => {
      replies = tasks.map_index(2, i => directors[i].post_call(Server.releases.release(seen, "")))
      expect replies.count(reply => reply.status() == 200) == 1
    })

    expect spending(directors[1]) == [13_020]
  })
}

test "of a release and a new restriction on one of its gifts, only one is saved" {
  play(() => {
    (director, (sam, _)) = (signed_in("admin"), invited("sam", :staff))
    id = enter_sample(sam).anns_gift
    seen = Seen.of(director.send(Server.releases.preview()).revision)
    redirected =
      Edit.of(gift(7_000, "2026-01-10", place: "kenya"), gift(7_000, "2026-01-10", place: "Peru"))
    replies = simulate(only: [], () => tasks.map_index(2, i => {
      if i == 0 { return director.post_call(Server.releases.release(seen, "")) }
      sam.post_call(Server.gifts.update(id, redirected))
    }))

    expect replies.count(reply => reply.status() == 200) == 1
    expect spending(sam) == if replies[0].status() == 200 { [13_020] } else { [] }
  })
}

test "a release is saved whole and once, even if the server crashes or its disk fails" {
  set_time_limit(3m)
  play(() => {
    director = signed_in("admin")
    _ = enter_sample(director)
    seen = Seen.of(director.send(Server.releases.preview()).revision)
    same_call = director.with_header("idempotency-key", "first-release")
    _ = simulate(() => same_call.post_call(Server.releases.release(seen, "")))
    expect (spending(director).size, drafted_names(director).size) is (0, 3) | (1, 0)

    same_call.send(Server.releases.release(seen, ""))
    expect spending(director) == [13_020] and drafted_names(director).is_empty()
  })
}

// ## Through the page

test "a director reads the drafts, writes a letter and releases them" with test_tabs {
  play(() => {
    director = signed_in("admin")
    sample = enter_sample(director)
    tab = director.open_tab("/releases")
    expect tab.texts(css(".stats dd")) == ["3", "$13,020", "1"]
    expect tab.texts(css("tbody td")) == [
      "Ann Abara", "2 wells", "$7,000", "$0",
      "Bo Berg", "20 desks and 1 well", "$6,020", "$0",
      "Cy Chen No email", "None", "$0", "$900",
    ]

    tab.type("Your letter to donors (optional)", "Thank you all.")
    tab.click("Ann Abara")
    expect tab.is_visible("You paid for 2 wells.")
      and tab.has_text(css("blockquote"), "Thank you all.")
    tab.click("Close")
    tab.click("Release 3 reports")
    tab.click("Release")
    expect tab.screen().contains("There's nothing new to report.")
    expect tab.texts(css("tbody td"))[2..] == ["Director", "3", "$13,020"]

    tab.visit("/donors/{sample.cy}")
    tab.click("Draft")
    expect tab.is_visible("There's nothing new to tell this donor.")
    tab.click("Released reports")
    expect tab.is_visible("Your money is waiting for the right project.")
    expect tab.texts(css(".report .stats dd")) == ["$900", "$0", "$900"]
    expect tab.has_text(css("blockquote"), "Thank you all.")
  })
}

test "a release whose reply is lost is made once" with test_tabs {
  play(() => {
    director = signed_in("admin")
    _ = enter_sample(director)
    tab = director.open_tab("/releases")
    tab.click("Release 3 reports")
    tab.set_network(:lost_reply(1))
    tab.click("Release")
    wait(45s)
    expect spending(director) == [13_020] and tab.screen().contains("There's nothing new")
    expect not tab.screen().contains("changed since")
  })
}

test "staff see the drafts, but no way to release them" with test_tabs {
  play(() => {
    (sam, _) = invited("sam", :staff)
    _ = enter_sample(sam)
    tab = sam.open_tab("/releases")
    expect tab.is_visible("These are waiting for a director to release them.")
    expect not tab.is_visible("Release 3 reports")
  })
}
