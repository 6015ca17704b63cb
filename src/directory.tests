import calls { Edit }
import test_tabs { css }
import server/scenarios { TestClient, anonymous }
import ./account { UserName }
import ./appeals
import ./entries
import ./entry { Offer, Skill }
import ./main { play }
import ./organizers
import ./skills
import ./helpers/calendar { march }
import ./helpers/readings { asked, counts, names_listed }
import ./helpers/steps { appeals_for, for_people }
import ./helpers/towns { Town, town }
import ./helpers/users { approved_organizer, offers, set_standing, signed_in, volunteer }

test "an organizer searches the directory by words and by date" with scenarios, test_tabs {
  play(() => {
    (walt, vera) = (volunteer("walt", hours: 1), volunteer("vera"))
    _ = (offers(walt, "Van driving"), offers(vera, "Van driving"))
    _ = offers(walt, "Checking accounts", travel: 0)
    _ = offers(volunteer("zoe", hours: 1), "Van driving")

    tab = approved_organizer("omar").open_tab("/directory")
    headings_and_names = css(".directory h2, .directory h3")
    expect tab.texts(headings_and_names)
      == ["Checking accounts", "walt", "Van driving", "vera", "walt", "zoe"]

    // One hour is only enough for a job that needs no travel, which Walt offers and Zoe doesn't.
    tab.type("On what date?", "2027-03-09")
    expect tab.texts(headings_and_names)
      == ["Checking accounts", "walt", "Van driving", "vera", "walt"]
    expect tab.has_text(css(".summary"), "3 entries for Tuesday, March 9.")

    tab.type("What do you need?", "van")
    expect tab.texts(headings_and_names) == ["Van driving", "vera", "walt"]
    tab.visit("/directory?date=2027-02-28")
    expect tab.is_visible("That date has passed.") and tab.count(headings_and_names) == 0
  })
}

test "an entry that's switched off isn't listed" with scenarios {
  play(() => {
    vera = volunteer("vera")
    id = offers(vera, "First aid")
    expect names_listed(signed_in("admin")) == ["vera"]
    offer = vera.send(Server.entries.mine())[0].offer
    _ = vera.send(Server.entries.update(id, Edit.of(offer, Offer { ..offer, is_listed: false })))
    expect names_listed(signed_in("admin")).is_empty()
  })
}

test "the directory is closed to all but approved organizers and coordinators" with scenarios {
  play(() => {
    (vera, omar) = (volunteer("vera"), approved_organizer("omar"))
    set_standing(omar, each(:waiting, :refused))
    expect names_listed(anonymous()) fails e and e.kind is :signed_out
    expect names_listed(vera) fails e and e.kind is :forbidden
    expect names_listed(omar, march(9)) fails e and e.kind is :forbidden
  })
}

// Each joins under a plain name, which their address is made from, and then changes it.
fn named(client: TestClient, name: UserName) -> TestClient {
  _ = client.send(Server.account.rename(Edit.of(client.send(Server.account.me()).name, name)))
  client
}

const in_order: List<Text> = ["Ángel Ruiz", "ben cole", "Cy Dunn", "Zoe Young"]

fn join_as_drivers(hours: Int) {
  for i, name in ["Zoe Young", "Ángel Ruiz", "Cy Dunn", "ben cole"] {
    _ = offers(named(volunteer("driver{i}", hours), name), "Van driving", travel: 30)
  }
}

test "capitals and accents don't count in the order of names, or for whose turn it is"
    with scenarios, test_tabs {
  play(() => {
    join_as_drivers(hours: 20)
    (omar, admin) = (approved_organizer("omar"), signed_in("admin"))
    expect omar.open_tab("/directory").texts(css(".directory h3")) == in_order

    desk = admin.open_tab("/desk?show=volunteers")
    expect desk.texts(css("td .name")) == in_order
    desk.click("Volunteer")
    expect desk.texts(css("td .name")) == in_order
    desk.visit("/people")
    expect desk.texts(css("td .name")).filter(it => in_order.has(it)) == in_order

    _ = appeals_for(omar, 2)
    expect asked(omar) == ["Ángel Ruiz pending", "ben cole pending"]
  })
}

test "capitals and accents don't count in the order of those who give no hours"
    with scenarios, test_tabs {
  play(() => {
    join_as_drivers(hours: 0)
    desk = signed_in("admin").open_tab("/desk")
    expect desk.texts(css("#thin-skills a")) == in_order
  })
}

test "capitals and accents don't count in the order of headings or groups"
    with scenarios, test_tabs {
  play(() => {
    (vera, admin) = (volunteer("vera"), signed_in("admin"))
    sorted: List<Skill> = ["abseiling", "E\u{301}clairs", "Élan", "emu care", "Zumba"]
    for i, title in sorted.reversed() {
      _ = (offers(vera, title), approved_organizer("organizer{i}", "{title}"))
    }

    expect admin.open_tab("/directory").texts(css(".directory h2")) == sorted
    expect admin.open_tab("/desk").texts(css("#thin-skills .name")) == sorted
    expect vera.send(Server.skills.suggestions()).filter(it => sorted.has(it)) == sorted
    expect admin.send(Server.organizers.list()).map(it => Text(it.application.group)) == sorted
  })
}

test "an accent makes another heading, though it doesn't count in their order"
    with scenarios, test_tabs {
  play(() => {
    Town { ana, ben, cy, omar, .. } = town()
    for (who, skill) in [(ana, "Café help"), (ben, "Cafe help"), (cy, "Cage cleaning")] {
      _ = offers(who.client, skill)
    }

    headings = omar.open_tab("/directory").texts(css(".directory h2"))
    expect headings[..2].sorted() == ["Cafe help", "Café help"]
    expect headings[2..] == ["Cage cleaning", "Van driving"]

    _ = omar.send(Server.appeals.make("Café help", for_people(2)))
    expect asked(omar) == ["ana pending"] and counts(omar) == [2, 0, 1, 1]
  })
}
