// Where scenes start from.
import server/scenarios { TestClient }
import ../../share/hours { Travel }
import ./calendar { wait_until }
import ./readings { first_request }
import ./steps { accept_all, acting, asks, coordinator_asks, does }
import ./users { Driver, approved_organizer, offers, van_driver, volunteer }

// Vera drives a van, and travels for half an hour each way. Omar organizes for the Food Bank.
pub data Cast { vera: TestClient, omar: TestClient, van: Text }

pub fn cast(hours: Int = 10) -> Cast {
  vera = volunteer("vera", hours)
  van = offers(vera, "Van driving", travel: 30)
  Cast { vera, omar: approved_organizer("omar"), van }
}

// Vera accepts Omar's job, from 9 to 11 on March 9, and then cancels.
pub fn after_a_cancellation() -> Cast {
  people = cast()
  expect asks(people.omar, people.van, 9)
  accept_all(people.vera)
  people.vera.send(acting(first_request(people.omar), :drop))
  people
}

pub data Town { ana: Driver, ben: Driver, cy: Driver, dee: Driver, eve: Driver, omar: TestClient }

// Five drivers have never been asked, and it's 10 am on Monday, March 1. They join out of order, so
// that their ids don't sort as their names do.
pub fn town(anas_travel: Travel = 30) -> Town {
  people = Town {
    dee: van_driver("dee"),
    ben: van_driver("ben"),
    eve: van_driver("eve"),
    ana: van_driver("ana", anas_travel),
    cy: van_driver("cy"),
    omar: approved_organizer("omar"),
  }

  wait_until(1, 10)
  people
}

// It's 10 am on Monday, March 1, and Omar has just asked Ana for March 13, from 9 to 11 am.
pub fn after_asking() -> Town {
  people = town()
  expect asks(people.omar, people.ana.van, 13)
  people
}

pub fn after_accepting() -> Town {
  people = after_asking()
  does(people.ana, :accept)
  people
}

// Ana accepts and cancels, and then Ben is asked to cover.
pub fn after_asking_for_cover(is_by_coordinator: Bool = true) -> Town {
  people = after_accepting()
  does(people.ana, :drop)
  if is_by_coordinator {
    coordinator_asks(people.ben)
  } else {
    expect asks(people.omar, people.ben.van, 13)
  }

  people
}
