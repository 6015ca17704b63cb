// Where scenes start from. A scene that needs fewer people makes them with `van_driver` and
// `approved_organizer`.
import server/scenarios { TestClient }
import ../../share/hours { Travel }
import ../directory
import ../sample
import ./calendar { march, wait_until }
import ./steps { asks, books, coordinator_asks, does }
import ./users { Driver, approved_organizer, signed_in, van_driver }

pub data Town { ana: Driver, ben: Driver, cy: Driver, dee: Driver, eve: Driver, omar: TestClient }

// Five drivers have never been asked, and it's 10 am on Monday, March 1. They join out of order, so
// that their ids don't sort as their names do.
pub fn town(anas_travel: Travel = 30) -> Town {
  people = Town {
    dee: van_driver("dee"),
    ben: van_driver("ben"),
    eve: van_driver("eve"),
    ana: van_driver("ana", travel: anas_travel),
    cy: van_driver("cy"),
    omar: approved_organizer("omar"),
  }

  wait_until(1, 10)
  people
}

// It's 10 am on Monday, March 1, and Omar has just asked Ana for March 13, from 9 to 11 am.
pub fn after_asking() -> Town {
  people = town()
  expect asks(people.omar, people.ana.van, 13)
  people
}

pub fn after_accepting() -> Town {
  people = after_asking()
  does(people.ana, :accept)
  people
}

// Ana accepts and cancels, and then Ben is asked to cover.
pub fn after_asking_for_cover(is_by_coordinator: Bool = true) -> Town {
  people = after_accepting()
  does(people.ana, :drop)
  if is_by_coordinator {
    coordinator_asks(people.ben)
  } else {
    expect asks(people.omar, people.ben.van, 13)
  }

  people
}

// Omar books a driver for each of these spans of hours on March 9, and then they all cancel. Vera
// is the first, and the town has no other drivers. Returns Omar.
pub fn let_down(spans: [(Int, Int)] = [(9, 11)]) -> TestClient {
  omar = approved_organizer("omar")
  drivers = ["vera", "walt", "xena", "yuri"][..spans.size].map(name => van_driver(name))
  for i, (from, to) in spans { books(omar, drivers[i], 9, from, to) }
  for who in drivers { does(who, :drop) }
  omar
}

// Ana accepts and cancels. The coordinator asks Cy to cover, and Omar asks Ben, who accepts.
pub fn with_two_replacements() -> Town {
  people = after_accepting()
  does(people.ana, :drop)
  coordinator_asks(people.cy)
  books(people.omar, people.ben, 13)
  people
}

// Loads the sample town, and returns the entry of a driver there who is free on March 9.
pub fn made_up_van() -> Text {
  admin = signed_in("admin")
  admin.send(Server.sample.load())
  listings = admin.send(Server.directory.search(march(9))).listings
  listings.first_where(it => it.name == "Dale Kowalski" and it.skill == "Van driving")?.id
    else never
}
