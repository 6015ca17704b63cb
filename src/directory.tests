import calls { Edit }
import test_tabs { css }
import server/scenarios { TestClient, anonymous }
import ./account { signed_in }
import ./entries { offers }
import ./entry { Offer }
import ./ledger { march }
import ./main { play }
import ./organizers { approved_organizer, set_standing }
import ./terms { volunteer }

pub fn names_listed(client: TestClient, date: time.Date? = none) -> List<Text> {
  client.send(Server.directory.search(date)).listings.map(listing => listing.name)
}

test "an organizer searches the directory by words and by date" with scenarios, test_tabs {
  play(() => {
    (walt, vera) = (volunteer("walt", hours: 1), volunteer("vera"))
    _ = (offers(walt, "Van driving"), offers(vera, "Van driving"))
    _ = offers(walt, "Checking accounts", travel: 0)
    _ = offers(volunteer("zoe", hours: 1), "Van driving")

    tab = approved_organizer("omar").open_tab("/directory")
    headings_and_names = css(".directory h2, .directory h3")
    expect tab.texts(headings_and_names)
      == ["Checking accounts", "walt", "Van driving", "vera", "walt", "zoe"]

    // One hour is only enough for a job that needs no travel, which Walt offers and Zoe doesn't.
    tab.type("On what date?", "2027-03-09")
    expect tab.texts(headings_and_names)
      == ["Checking accounts", "walt", "Van driving", "vera", "walt"]
    expect tab.has_text(css(".summary"), "3 entries for Tuesday, March 9.")

    tab.type("What do you need?", "van")
    expect tab.texts(headings_and_names) == ["Van driving", "vera", "walt"]
    tab.visit("/directory?date=2027-02-28")
    expect tab.is_visible("That date has passed.") and tab.count(headings_and_names) == 0
  })
}

test "an entry that's switched off isn't listed" with scenarios {
  play(() => {
    vera = volunteer("vera")
    id = offers(vera, "First aid")
    expect names_listed(signed_in("admin")) == ["vera"]
    offer = vera.send(Server.entries.mine())[0].offer
    _ = vera.send(Server.entries.update(id, Edit.of(offer, Offer { ..offer, is_listed: false })))
    expect names_listed(signed_in("admin")).is_empty()
  })
}

test "the directory is closed to all but approved organizers and coordinators" with scenarios {
  play(() => {
    (vera, omar) = (volunteer("vera"), approved_organizer("omar"))
    set_standing(omar, each(:waiting, :refused))
    expect names_listed(anonymous()) fails e and e.kind is :signed_out
    expect names_listed(vera) fails e and e.kind is :forbidden
    expect names_listed(omar, march(9)) fails e and e.kind is :forbidden
  })
}
