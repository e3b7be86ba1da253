import calls { Edit, Seen }
import test_tabs { css }
import server/access_test { Customer }
import server/scenarios { TestClient, anonymous }
import server/two_worlds
import ./account { joined, signed_in }
import ./donors { SavedDonor }
import ./gifts
import ./imports { Basis }
import ./main { play }
import ./merges { Side }
import ./people { invited }
import ./records { DonorDetails, Match }
import ./releases
import ./reports
import ./rulings
import ./samples { ann_and_bos_rows, donor, enter_sample, gift, import_all, release_all, upload }

// This fails if a user can see or change what's another's, or use what's only for staff. It finds
// each export by itself.
test "each route keeps users apart" with scenarios {
  set_time_limit(5m)
  access_test.run(play, set_up_users, [
    :shared("/_calls/account/join"),
    :shared("/_calls/reset/*"),
  ])
}

// The test above lets a `:shared` route send anything. This one plays a scene twice, changing only
// a secret, and fails if any route then sends an outsider something different.
test "only staff can tell what a member's email address is" with scenarios {
  set_time_limit(5m)
  two_worlds.run(play, worlds => {
    (admin, (bo, _)) = (signed_in("admin"), invited("bo"))
    try_refused_calls([copy bo, anonymous()])
    _ = worlds.secretly_either(
      owner: admin,
      outsiders: [bo, anonymous()],
      () => admin.post_call(Server.people.invite("Ann", "ann@example.com", :donor)),
      () => admin.post_call(Server.people.invite("Ann", "amy@example.com", :donor)),
    )
  })
}

test "a donor can't tell who else paid for their project" with scenarios {
  set_time_limit(5m)
  two_worlds.run(play, worlds => {
    (director, (ann, _)) = (signed_in("admin"), invited("ann"))
    bo = enter_sample(director).bo
    rename = Edit.of(donor("Bo Berg"), donor("Di Dunn"))
    other_name = Edit.of(donor("Bo Berg"), donor("Ed Eyre"))
    _ = worlds.secretly_either(
      owner: director,
      outsiders: [ann, anonymous()],
      () => director.post_call(Server.donors.update(bo, rename)),
      () => director.post_call(Server.donors.update(bo, other_name)),
    )

    release_all(director)
    expect ann.send(Server.reports.mine(none)).shown is not none
    try_refused_calls([copy ann, anonymous()], bo)
  })
}

test "a donor can't tell what's in their draft" with scenarios {
  set_time_limit(5m)
  two_worlds.run(play, worlds => {
    (director, (ann, _)) = (signed_in("admin"), invited("ann"))
    anns_id = enter_sample(director).ann
    release_all(director)
    _ = worlds.secretly(owner: director, outsiders: [ann, anonymous()], () => {
      director.post_call(Server.gifts.add(gift(500, "2027-01-01"), anns_id))
    })

    try_refused_calls([copy ann, anonymous()])
  })
}

test "a donor who opens a staff screen is told why they can't" with scenarios, test_tabs {
  play(() => {
    tab = joined("ann").open_tab("/")
    for path in [
      "/overview", "/projects", "/gifts", "/gifts/import", "/donors", "/releases", "/people",
    ] {
      tab.visit(path)
      expect tab.texts(css("h1")) == ["You don't have permission to do that."]
    }
  })
}

// two_worlds can't make up these calls by itself.
fn try_refused_calls(outsiders: [TestClient], donor_id: Str = "") {
  deleting = Server.donors.delete(Seen.of(SavedDonor { id: donor_id, details: donor("Di Dunn") }))
  passing = Server.rulings.pass(Match { text: "Di Dunn", donor_id, donor_name: "Di Dunn" })
  side = Side { id: donor_id, details: donor("Di Dunn"), gift_count: 0, total: 0, gifts_hash: "" }
  merging = merges.Preview { duplicate: side, kept: side, email: none }
  for outsider in outsiders {
    for call in [
      Server.releases.release(Seen.of(0), ""),
      copy deleting,
      Server.imports.undo("any"),
      Server.merges.confirm(Seen.of(merging)),
      Server.imports.confirm(
        upload(ann_and_bos_rows),
        Seen.of(Basis { file_hash: "", giving_revision: 0 }),
      ),
    ] {
      expect outsider.send(call) fails e and e.kind is :forbidden | :signed_out
    }

    for call in [copy passing, Server.rulings.withhold("Di Dunn")] {
      expect outsider.send(call) fails e and e.kind is :forbidden | :signed_out
    }

    expect outsider.send(Server.imports.preview(upload(ann_and_bos_rows))) fails e
      and e.kind is :forbidden | :signed_out
  }
}

// List what a lower role may use after `except`, so that a route that's added later is refused too.
const only_for_staff = """
  /_calls/* except /_calls/account/* /_calls/reset/* /_calls/session /_calls/sign_out
  /_calls/reports/mine
  """

const only_for_directors = """
  /_calls/people/* except /_calls/people/list /_calls/people/invite /_calls/people/withdraw
  /_calls/people/set_disabled
  """

const releasing = """
  /_calls/releases/* except /_calls/releases/preview /_calls/releases/history
  /_calls/releases/check_letter
  """

// This is called for each of two users, on one server. If the test can't make an export work, it
// prints a line to add here, and a release waits for that.
fn set_up_users(name: Str) -> Customer {
  (user, signed_out, admin) = (joined(name), joined("old-{name}"), signed_in("admin"))
  expect signed_out.post("/_calls/sign_out", "").status() == 204
  ((clerk, _), (leaver, leaver_id)) =
    (invited("clerk-{name}", :staff), invited("left-{name}", :staff))
  donor_id = admin.send(Server.donors.add(donor(name)))
  _ = admin.send(
    Server.gifts.add(gift(100, "2026-01-01", place: "Cape Hope {name}", purpose: "Hope"), donor_id)
  )
  _ = admin.send(Server.donors.add(DonorDetails { name: "Hope" }))
  while admin.send(Server.releases.preview()).objection?.matches.first() is some(row) {
    is_place = row.found.text == "Cape Hope {name}"
    _ = admin.send(
      if is_place {
        Server.rulings.withhold(row.found.text)
      } else {
        Server.rulings.pass(row.found)
      }
    )
  }

  import_all(admin, ["R-{name},{name},{name}@example.com,2026-02-01,50,,"])
  twin = admin.send(Server.donors.add(DonorDetails { name: "Twin" }))
  admin.send(Server.merges.confirm(Seen.of(admin.send(Server.merges.preview(twin, donor_id)))))
  release_all(admin)
  Customer {
    people: [user],
    staff: [copy admin, copy clerk],  // They may see every user's data.
    staff_only: [only_for_staff, "/payments.csv", "/gift-headings.csv"],
    refused: [
      (signed_out, "/_calls/account/me"),
      (copy clerk, only_for_directors),
      (copy clerk, "/_calls/rulings/* except /_calls/rulings/list"),
      (clerk, releasing),
    ],
    leavers: [(leaver, admin.new_call(Server.people.set_disabled(leaver_id, true)))],
  }
}
