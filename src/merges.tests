import server/scenarios { TestClient }
import ./account { signed_in }
import ./donors
import ./gifts
import ./main { play }
import ./people { invited }
import ./projects
import ./releases
import ./samples { donor, gift, import_all, lodwar_wells, release_all }

with scenarios

const file_c: List<Text> = ["R1,Cy Chen,cy@example.com,2026-02-01,600,,"]

// Signs the director in, and enters the project that each scene starts with.
fn begin() -> TestClient {
  director = signed_in("admin")
  _ = director.send(Server.projects.add(lodwar_wells()))
  director
}

// Cy Chen has no address, and gave 600. Returns his id.
fn enter_cy(staff: TestClient) -> Text {
  id = staff.send(Server.donors.add(DonorDetails { name: "Cy Chen" }))
  _ = staff.send(Server.gifts.add(gift(600, "2026-01-10"), id))
  id
}

// Returns the id of the second Cy Chen, whom that adds.
fn import_c(staff: TestClient) -> Text {
  import_all(staff, file_c)
  staff.send(Server.donors.list()).last()?.id else panic("it added a donor")
}

fn previewed(staff: TestClient, duplicate_id: Str, kept_id: Str) -> Preview {
  staff.send(Server.merges.preview(duplicate_id, kept_id))
}

test "a preview has each record's gifts and the address that will remain, and saves nothing" {
  play(() => {
    (director, (sam, _)) = (begin(), invited("sam", :staff))
    (first, second) = (enter_cy(sam), import_c(sam))
    _ = sam.send(Server.gifts.add(gift(25.50, "2026-03-01", place: "Peru"), second))
    ann = sam.send(Server.donors.add(donor("Ann Abara")))
    before = director.send(Server.releases.preview())

    Preview { duplicate, kept, email } = previewed(sam, second, first)
    expect duplicate.details == donor("Cy Chen") and kept.details.email is none
    expect duplicate.gift_count == 2 and duplicate.total == 625.50
    expect kept.gift_count == 1 and kept.total == 600
    expect email == donor("Cy Chen").email and previewed(sam, first, second).email == email
    expect previewed(sam, second, ann).email == donor("Ann Abara").email
    expect director.send(Server.releases.preview()) == before
  })
}

test "a merge that can't be made isn't shown, and staff are told why" {
  play(() => {
    director = begin()
    first = enter_cy(director)
    release_all(director)
    second = import_c(director)
    for id in [copy first, copy second] {
      expect previewed(director, id, id) fails e
        and e.message == "A record can't be merged into itself."
    }

    expect previewed(director, second, "nobody") fails e and e.kind is :not_found
    expect previewed(director, "nobody", first) fails e and e.kind is :not_found
    expect previewed(director, first, second) fails e
      and e.message.ends_with("Merge the other record into this one instead.")

    release_all(director)
    expect previewed(director, second, first) fails e
      and e.message.starts_with("Both records have released reports")
  })
}
