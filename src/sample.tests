import test_tabs { css }
import time
import server/scenarios { wait }
import ./cover_search
import ./directory
import ./main { play }
import ./helpers/readings { first_request, names_listed, own_diary, short_appeals }
import ./helpers/steps { acting, asks }
import ./helpers/users { approved_organizer, offers, signed_in, van_driver }

test "the coordinator loads the sample town, removes it, and loads it again"
    with scenarios, test_tabs {
  play(() => {
    (_, omar) = (van_driver("vera"), approved_organizer("omar"))
    tab = signed_in("admin").open_tab("/desk")
    for _ in 0..2 {
      tab.click("Load the sample town")
      expect tab.texts(css("#nearly-spent a, #nearly-spent b"))
        == ["Ruth Okafor", "0 h left", "Edith Lindqvist", "1 h left", "Samir Haddad", "1 h left"]
      expect tab.texts(css("#thin-skills .name"))
        == ["Checking accounts", "Interpreting, Arabic", "Website help"]

      // Vera drives too, but a real person is never asked to cover a made-up job.
      expect tab.texts(css("#cover .name")) == ["Dale Kowalski", "Walter Pruitt", "Gloria Mendes"]

      wait(1s)
      tab.click("Remove the sample town")
      tab.click("Remove it")
      expect names_listed(omar) == ["vera"] and tab.is_visible("Nothing needs cover.")
      wait(1s)
    }
  })
}

test "only a coordinator loads the sample town, once, and answers for its people" with scenarios {
  play(() => {
    (_, omar, admin) = (van_driver("vera"), approved_organizer("omar"), signed_in("admin"))
    expect omar.send(Server.sample.load()) fails e and e.kind is :forbidden
    admin.send(Server.sample.load())
    expect admin.send(Server.sample.load()) fails e and e.message.contains("already loaded")

    listing =
      omar.send(Server.directory.search(none)).listings.first_where(it => it.is_made_up) else never
    expect asks(omar, listing.id, 10, heading: listing.skill)
    admin.send(acting(first_request(omar), :accept))
    expect first_request(omar).contact?.email == "marcus@example.org"
  })
}

test "the sample town has its bookings on whatever day it's loaded" {
  for days in 0..366 {
    now = (time.parse("2027-01-01T15:00:00Z") else never) + 24h * days
    var db = State {}
    add_volunteers(edit db, "1", now)
    add_organizers(edit db, "1")
    sample_bookings.add(edit db, "1", now)
    expect cover_search.all_unfilled(db, now).size == 2 and db.bookings.size() >= 12
  }
}

test "the sample town has an appeal, which is short and asks nobody real" with scenarios {
  play(() => {
    (vera, admin) = (van_driver("vera").client, signed_in("admin"))
    _ = offers(vera, "Gardening")
    admin.send(Server.sample.load())
    expect short_appeals().map(it => "{it.group}, {it.slot.date}: {it.short} of {it.needed}")
      == ["Friends of the Library, 2027-03-12: 1 of 3"]
    expect short_appeals()[0].candidates.is_empty()

    wait(25h)
    expect short_appeals().map(it => it.short) == [3] and own_diary(vera).in_month.is_empty()
    expect own_diary(vera).to_answer.is_empty()
    admin.send(Server.sample.remove())
    expect short_appeals().is_empty()
  })
}
