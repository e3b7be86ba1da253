// What can still be corrected once a release has paid for a project or spent from a gift.
import calls { Edit, Seen }
import server/scenarios
import ./account { signed_in }
import ./gifts { SavedGift }
import ./main { play }
import ./projects { SavedProject }
import ./records { ProjectDetails, Work }
import ./samples { drafted_names, enter_sample, gift, release_all, spending, wells }

with scenarios

test "a released project can be reworded, but its figures stay" {
  play(() => {
    director = signed_in("admin")
    id = enter_sample(director).wells
    release_all(director)

    recounted = ProjectDetails { ..wells(), work: Work { ..wells().work, results: 5 } }
    expect director.send(Server.projects.update(id, Edit.of(wells(), recounted))) fails e
      and e.message.contains("only its title, date and description can change")
    deleting = Server.projects.delete(Seen.of(SavedProject { id, details: wells() }))
    expect director.send(deleting) fails e and e.message.contains("it can't be deleted")

    renamed = ProjectDetails { ..wells(), title: "Lodwar wells" }
    _ = director.send(Server.projects.update(id, Edit.of(wells(), renamed)))
    expect drafted_names(director).is_empty()
  })
}

test "a spent gift can be raised or freed, but not cut, redirected or deleted" {
  play(() => {
    director = signed_in("admin")
    id = enter_sample(director).anns_gift
    release_all(director)

    was = gift(7_000, "2026-01-10", place: "kenya")
    cut = Edit.of(was, gift(6_999.99, "2026-01-10", place: "kenya"))
    expect director.send(Server.gifts.update(id, cut)) fails e
      and e.message
        == "Released reports say that 7000.00 of this gift was spent, so it can't be less."
    redirected = Edit.of(was, gift(7_000, "2026-01-10", place: "Nepal"))
    expect director.send(Server.gifts.update(id, redirected)) fails e
      and e.message.contains("a restriction can be lifted, but not added or changed")
    expect director.send(Server.gifts.delete(Seen.of(SavedGift { id, details: was }))) fails e
      and e.message.contains("it can't be deleted")

    _ = director.send(Server.gifts.update(id, Edit.of(was, gift(7_100, "2026-01-10"))))
    release_all(director)
    expect spending(director) == [13_020, 100]
  })
}
