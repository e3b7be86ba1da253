import server/scenarios
import ./account { joined, signed_in }
import ./gifts
import ./main { play }
import ./samples { enter_sample, gift, release_all }

test "the spreadsheet has the released payments, and only staff can get it" with scenarios {
  play(() => {
    director = signed_in("admin")
    sample = enter_sample(director)
    release_all(director)
    _ = director.send(Server.gifts.add(gift(5, "2027-01-01"), sample.cy))

    expect director.get("/payments.csv").body.lines()[1..] == [
      "1,Bo Berg,2026-02-10,6020.00,,,Gorkha desks,Nepal,Schools,1020.00",
      "1,Bo Berg,2026-02-10,6020.00,,,Turkana wells,Kenya,Water,5000.00",
      "1,Ann Abara,2026-01-10,7000.00,kenya,,Turkana wells,Kenya,Water,7000.00",
    ]
    expect joined("ann").get("/payments.csv").status() == 403
  })
}
