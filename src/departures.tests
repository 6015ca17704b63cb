import server/scenarios { TestClient }
import ./bookings
import ./cover
import ./desk
import ./main { play }
import ./helpers/readings { names_listed, own_diary }
import ./helpers/steps { asks, books }
import ./helpers/users {
  Driver, approved_organizer, set_disabled, set_standing, signed_in, van_driver,
}

// Vera has accepted one of Omar's requests, and hasn't answered the other.
fn with_two_requests() -> (Driver, TestClient) {
  (vera, omar) = (van_driver("vera"), approved_organizer("omar"))
  books(omar, vera, 9)
  expect asks(omar, vera.van, 10)
  (vera, omar)
}

test "a volunteer who leaves is unlisted, and their jobs need cover" with scenarios {
  play(() => {
    (vera, omar) = with_two_requests()
    set_disabled("vera", true)
    expect omar.send(Server.bookings.requested()).map(card => card.stage) == [:dropped, :declined]
    expect signed_in("admin").send(Server.cover.list()).size == 1
    expect signed_in("admin").send(Server.desk.overview(none)).loads.is_empty()
    expect names_listed(omar).is_empty()
    expect asks(omar, vera.van, 11) fails e and e.kind is :not_found

    set_disabled("vera", false)
    expect names_listed(omar) == ["vera"]
  })
}

test "an organizer who leaves or is suspended stops holding anyone's hours" with scenarios {
  play(() => {
    (vera, omar) = with_two_requests()
    if each(true, false) { set_disabled("omar", true) } else { set_standing(omar, :refused) }
    expect own_diary(vera.client).tally.used() == 0
    expect own_diary(vera.client).in_month.map(card => card.stage) == [:withdrawn, :withdrawn]
  })
}
