import calls { Edit }
import server/scenarios { TestClient, anonymous, kill, start }
import ./account { joined, signed_in }
import ./donors
import ./gifts
import ./main { play }
import ./records { DonorDetails }
import ./samples { donor, enter_sample, gift, release_all }

with scenarios

fn name_on_report(reader: TestClient) -> Text? {
  reader.send(Server.reports.mine(none)).shown?.statement.donor_name
}

test "a donor gets their own report, and only once it's released" {
  play(() => {
    (director, ann, bo, stranger) = (signed_in("admin"), joined("ANN"), joined("bo"), joined("mal"))
    sample = enter_sample(director)
    expect name_on_report(ann) is none
    expect ann.send(Server.reports.draft(sample.ann)) fails e and e.kind is :forbidden

    release_all(director)
    expect name_on_report(ann) == "Ann Abara" and name_on_report(bo) == "Bo Berg"
    expect stranger.send(Server.reports.mine(1)) == ReportPage {}
    expect ann.send(Server.reports.of_donor(sample.bo, none)) fails e and e.kind is :forbidden
    expect name_on_report(anonymous()) fails e and e.kind is :signed_out
  })
}

test "a donor who asks for a release that left them out gets their own newest report" {
  play(() => {
    (director, ann) = (signed_in("admin"), joined("ann"))
    sample = enter_sample(director)
    release_all(director)
    _ = director.send(Server.gifts.add(gift(5, "2027-01-01"), sample.bo))
    release_all(director)
    expect ann.send(Server.reports.mine(none)).issues.map(issue => issue.number) == [1]
    expect ann.send(Server.reports.mine(2)) == ann.send(Server.reports.mine(1))
  })
}

test "correcting a mistyped address moves the reports to its owner" {
  play(() => {
    (director, ann, annie) = (signed_in("admin"), joined("ann"), joined("annie"))
    id = enter_sample(director).ann
    release_all(director)
    corrected = DonorDetails { ..donor("Annie"), name: "Ann Abara" }
    _ = director.send(Server.donors.update(id, Edit.of(donor("Ann Abara"), corrected)))
    expect name_on_report(ann) is none and name_on_report(annie) == "Ann Abara"
  })
}

test "a released report stays the same through a late entry, another release and a restart" {
  play(() => {
    (director, bo) = (signed_in("admin"), joined("bo"))
    sample = enter_sample(director)
    release_all(director, "Thank you.")
    first = bo.send(Server.reports.mine(none)).shown

    _ = director.send(Server.gifts.add(gift(50_000, "2020-01-01"), sample.cy))
    _ = director.send(Server.gifts.add(gift(10, "2020-01-02"), sample.bo))
    release_all(director)
    kill()
    start([])
    expect bo.send(Server.reports.mine(1)).shown == first
    latest = bo.send(Server.reports.mine(none)).shown else panic("there are two")
    expect latest.issue.number == 2
    expect latest.statement.projects.map(line => line.numbers)
      == first?.statement.projects.map(line => line.numbers)
  })
}
