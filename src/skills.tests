import calls { Edit, Seen }
import server/scenarios { TestClient }
import ./desk
import ./entries
import ./entry { Offer }
import ./main { play }
import ./helpers/readings { first_request, to_cover }
import ./helpers/steps { accept_all, acting, asks }
import ./helpers/users { approved_organizer, offers, set_disabled, signed_in, volunteer }
import ./helpers/values { Spelling }

// Vera offers this skill, accepts Omar's job on March 9, and cancels it.
fn canceled_under(skill: Skill) -> (TestClient, TestClient) {
  (vera, omar) = (volunteer("vera"), approved_organizer("omar"))
  expect asks(omar, offers(vera, skill), 9, heading: skill)
  accept_all(vera)
  vera.send(acting(first_request(omar), :drop))
  (vera, omar)
}

test "someone who spells a skill differently can cover, after the first entry has gone"
    with scenarios {
  play(() => {
    (vera, _) = canceled_under("Piano tuning")
    vera.send(Server.entries.remove(Seen.of(vera.send(Server.entries.mine())[0])))
    _ = offers(volunteer("abe"), "piano tuning")
    expect to_cover()[0].candidates.map(it => it.name) == ["abe"]
  })
}

test "an entry that isn't listed still takes its heading" with scenarios {
  play(() => {
    vera = volunteer("vera")
    unlisted = Offer { skill: "Knitting", description: "Hats", is_listed: false }
    _ = vera.send(Server.entries.add(unlisted))
    expect offers(vera, "knitting") fails e and e.message.contains("already have an entry")
  })
}

expect heading_for(State {}, "Van\u{a0}driving") == "Van driving"

type Fate = listed | unlisted | removed

test "a skill is one skill however it's typed, and whatever becomes of its first entry" (
  first: Spelling,
  second: Spelling,
  fate: Fate,
) with scenarios {
  set_time_limit(5m)
  play(() => {
    (vera, omar) = canceled_under(first.typed())
    own = vera.send(Server.entries.mine())[0]
    if fate is :removed {
      vera.send(Server.entries.remove(Seen.of(own)))
    } else {
      change = Edit.of(own.offer, Offer { ..own.offer, is_listed: fate is :listed })
      _ = vera.send(Server.entries.update(own.id, change))
      expect offers(vera, second.typed()) fails e and e.message.contains("already have an entry")
    }

    abes_entry = offers(volunteer("abe"), second.typed())
    _ = offers(volunteer("zoe"), "Caf\u{e9} workshops")
    expect signed_in("admin").send(Server.desk.overview(none)).headings.size == 2
    expect to_cover()[0].candidates.map(it => it.name) == ["abe"]
    expect asks(omar, abes_entry, 9, heading: first.typed()) and to_cover()[0].waiting_for == "abe"
  })
}

test "disabling an account takes its headings out of everyone's suggestions" with scenarios {
  play(() => {
    _ = offers(volunteer("mal"), "Cheap pills")
    admin = signed_in("admin")
    expect admin.send(Server.skills.suggestions()).has("Cheap pills")
    set_disabled("mal", true)
    expect not admin.send(Server.skills.suggestions()).has("Cheap pills")
  })
}
