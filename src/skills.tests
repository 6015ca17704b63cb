import calls { Seen }
import server/scenarios { TestClient }
import ./bookings { acting, first_request }
import ./cover { to_cover }
import ./diary { accept_all }
import ./entries { offers }
import ./entry { Offer }
import ./main { play }
import ./organizers { approved_organizer }
import ./requests { asks }
import ./terms { volunteer }

// Vera offers this skill, accepts Omar's job on March 9, and cancels it.
fn canceled_under(skill: Skill) -> (TestClient, TestClient) {
  (vera, omar) = (volunteer("vera"), approved_organizer("omar"))
  expect asks(omar, offers(vera, skill), 9)
  accept_all(vera)
  vera.send(acting(first_request(omar), :drop))
  (vera, omar)
}

test "someone who spells a skill differently can cover, after the first entry has gone"
    with scenarios {
  play(() => {
    (vera, _) = canceled_under("Piano tuning")
    vera.send(Server.entries.remove(Seen.of(vera.send(Server.entries.mine())[0])))
    _ = offers(volunteer("abe"), "piano tuning")
    expect to_cover()[0].candidates.map(it => it.name) == ["abe"]
  })
}

test "an entry that isn't listed still takes its heading" with scenarios {
  play(() => {
    vera = volunteer("vera")
    unlisted = Offer { skill: "Knitting", description: "Hats", is_listed: false }
    _ = vera.send(Server.entries.add(unlisted))
    expect offers(vera, "knitting") fails e and e.message.contains("already have an entry")
  })
}

expect heading_for(State {}, "Van\u{a0}driving") == "Van driving"
