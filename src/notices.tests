import server/scenarios { Checkpoint, checkpoint, last_as_reply, wait }
import ./account { signed_in }
import ./gifts
import ./main { play }
import ./samples { enter_sample, gift, release_all }

fn mails_to(name: Str, since: Checkpoint) -> Int {
  since.outgoing_calls("MAIL {name}@example.com").size
}

test "a donor is emailed a link for each report, and not before it's released" with scenarios {
  play(() => {
    (director, since) = (signed_in("admin"), checkpoint())
    sample = enter_sample(director)
    wait(1m)
    expect mails_to("ann", since) == 0

    release_all(director)
    _ = director.send(Server.gifts.add(gift(5, "2027-01-01"), sample.bo))
    release_all(director)
    wait(1m)
    expect mails_to("ann", since) == 1 and mails_to("bo", since) == 2
    body = last_as_reply(since.outgoing_calls("MAIL ann@example.com")).body
    expect body.contains("https://app.example/reports")
  })
}
