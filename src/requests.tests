import tasks
import test_tabs { BrowserTab, css }
import server/scenarios { TestClient, checkpoint, kill, start, stored_rows, wait }
import ./entry { Offer }
import ./main { play }
import ./rest
import ./terms { Terms }
import ./helpers/calendar { march }
import ./helpers/forms { click_outside }
import ./helpers/mailboxes { first_lines }
import ./helpers/readings { hours_held, names_listed, open_request, own_diary, tries_left }
import ./helpers/steps { asks, on_day, requesting }
import ./helpers/towns { Town, town }
import ./helpers/users { Driver, approved_organizer, change_offer, offers, van_driver, volunteer }

// Omar joins, and fills in a request on Vera's entry.
fn fill_in_request() -> BrowserTab {
  tab = approved_organizer("omar").open_tab("/directory?date=2027-03-09")
  tab.click("Request vera for Van driving")
  tab.type("Where", "The hall")
  tab.type("What needs doing", "Move boxes")
  tab
}

test "an organizer is told what's wrong with a request, and then sends it"
    with scenarios, test_tabs {
  play(() => {
    _ = van_driver("vera", hours: 4)
    tab = fill_in_request()
    tab.type("Until", "8:00 am")
    tab.click("Send request")
    expect tab.is_visible("It has to end after it starts.")

    tab.type("Until", "12:15 pm")
    tab.click("Send request")
    expect tab.is_visible("vera isn't available then. Try someone else, or another time.")

    tab.type("Until", "12:00 pm")
    tab.click("Send request")
    expect tab.is_visible("Your request has gone to vera.") and tab.count(css("form")) == 0
  })
}

test "an organizer is told how long they'll have the contact details" with scenarios, test_tabs {
  play(() => {
    _ = van_driver("vera")
    expect fill_in_request().has_text(
      css("form"),
      "You'll have their contact details from when they accept until a week after the job.",
    )
  })
}

// Omar fills in a request on Ana's entry, she changes it, and a minute later he sends the request.
fn sent_after(ana: Driver, omar: TestClient, change: fn(Offer) -> Offer) -> BrowserTab {
  tab = omar.open_tab("/directory?date=2027-03-13")
  tab.click("Request ana for Van driving")
  tab.type("Where", "The hall")
  tab.type("What needs doing", "Drive boxes")
  change_offer(ana, change)
  wait(1m)
  tab.click("Send request")
  tab
}

test "a request is refused if its entry has moved to another heading" with scenarios, test_tabs {
  play(() => {
    Town { ana, omar, .. } = town()
    since = checkpoint()
    tab = sent_after(ana, omar, it => Offer { ..it, skill: "First aid" })
    expect tab.is_visible("ana no longer offers Van driving.")
    expect tab.value("Where") == "The hall" and tab.value("What needs doing") == "Drive boxes"
    expect hours_held(ana) == 0 and first_lines("ana", since).is_empty()

    change_offer(ana, it => Offer { ..it, skill: "Van driving" })
    expect tries_left(omar, ana) == 3
  })
}

test "a request is taken if only its entry's description or travel has changed"
    with scenarios, test_tabs {
  play(() => {
    Town { ana, omar, .. } = town()
    tab = sent_after(ana, omar, it => Offer { ..it, description: "A bigger van.", travel: 60 })
    expect tab.is_visible("Your request has gone to ana.")
    expect open_request(ana).skill == "Van driving" and hours_held(ana) == 4
  })
}

test "a request is taken if only its heading's capitals or spacing have changed" with scenarios {
  play(() => {
    (vera, omar) = (volunteer("vera"), approved_organizer("omar"))
    tuning = Driver { client: vera, van: offers(vera, "Piano tuning") }
    change_offer(tuning, it => Offer { ..it, skill: "First aid" })
    change_offer(tuning, it => Offer { ..it, skill: "PIANO  Tuning" })
    expect asks(omar, tuning.van, 9, heading: "Piano tuning")
    expect open_request(tuning).skill == "PIANO Tuning"
  })
}

test "a stray click beside a request keeps what was typed" with scenarios, test_tabs {
  play(() => {
    _ = van_driver("vera")
    tab = fill_in_request()
    click_outside(tab)
    expect tab.count(css("form")) == 1 and tab.value("What needs doing") == "Move boxes"
  })
}

test "all of a volunteer's entries draw on one allowance, for every group" with scenarios {
  play(() => {
    (vera, omar) = (van_driver("vera", hours: 5), approved_organizer("omar"))
    (accounts, pia) =
      (offers(vera.client, "Checking accounts", travel: 0), approved_organizer("pia"))
    expect asks(omar, vera.van, 9)
    expect not asks(pia, accounts, 10, to: 12, heading: "Checking accounts")
    expect asks(pia, accounts, 10, to: 11, heading: "Checking accounts")
    expect names_listed(omar, march(11)).is_empty()
  })
}

test "being asked for one entry moves a volunteer to the back under every heading" with scenarios {
  play(() => {
    (vera, omar) = (van_driver("vera"), approved_organizer("omar"))
    (_, walts_first_aid) =
      (offers(vera.client, "First aid"), offers(volunteer("walt"), "First aid"))
    expect names_listed(omar) == ["vera", "vera", "walt"]
    expect asks(omar, vera.van, 9) and names_listed(omar) == ["walt", "vera", "vera"]
    wait(1s)
    expect asks(omar, walts_first_aid, 2, heading: "First aid")
      and names_listed(omar) == ["vera", "vera", "walt"]
  })
}

test "four groups ask at once, and nobody is overdrawn or double-booked" with scenarios {
  // Seven hours have room for two jobs, and one morning has room for one.
  (days_apart, winners) = each((1, 2), (0, 1))
  play(() => {
    simulate(only: [], () => {
      van = offers(volunteer("vera", hours: 7), "Van driving", travel: 30)
      groups = ["omar", "pia", "quin", "rosa"].map(name => approved_organizer(name))
      won = tasks.map_index(4, i => asks(groups[i], van, 9 + i * days_apart))
      expect won.count(it => it) == winners
    })
  })
}

test "a request is made once, whatever the network does" with scenarios, test_tabs {
  play(() => {
    _ = van_driver("vera")
    tab = fill_in_request()
    tab.set_network(each(:lost_request(1), :lost_reply(1), :repeat(5s)))
    tab.click("Send request")
    wait(45s)
    expect stored_rows("bookings").size == 1 and tab.count(css("form")) == 0
  })
}

test "held hours outlast a restart" with scenarios {
  play(() => {
    (vera, omar) = (van_driver("vera", hours: 5), approved_organizer("omar"))
    expect asks(omar, vera.van, 9)
    kill()
    start([])
    expect not asks(omar, vera.van, 10) and asks(omar, vera.van, 10, to: 10)
  })
}

test "a request can't be too late or too early" with scenarios {
  play(() => {
    (vera, omar) = (van_driver("vera"), approved_organizer("omar"))
    wait(28h)  // In the town it's now 8 am on March 2.
    far_off = Request { ..on_day(2), date: march(2).plus_days(181) else never }
    expect asks(omar, vera.van, 1) fails e and e.message == "That date has passed."
    expect asks(omar, vera.van, 2, from: 9) fails e and e.message.starts_with("That's too soon.")
    expect omar.send(Server.requests.make(vera.van, "Van driving", far_off)) fails e
      and e.message.contains("180 days")
    expect asks(omar, vera.van, 2, from: 10)
  })
}

test "only an organizer can ask, and not for themselves" with scenarios {
  play(() => {
    (vera, omar) = (van_driver("vera"), approved_organizer("omar"))
    omar.send(Server.terms.sign_up(Terms { allowance: 9, phone: "555-0199" }))
    own = offers(omar, "First aid")
    expect asks(vera.client, own, 9, heading: "First aid") fails e and e.kind is :forbidden
    expect asks(omar, own, 9, heading: "First aid") fails e
      and e.message == "That's your own entry."
    expect asks(omar, "gone", 9) fails e
      and e.message == "That entry is no longer in the directory."
  })
}

test "a weekly request takes the dates that fit, and names the others" with scenarios, test_tabs {
  play(() => {
    vera = van_driver("vera", hours: 7)
    vera.client.send(Server.rest.set_date(march(16), true))
    tab = fill_in_request()
    tab.type("How often", "Every week")
    tab.type("How many dates", "5 dates")
    tab.click("Send request")

    expect tab.is_visible(
      "vera has been asked for 3 dates, but isn't available on Tue, Mar 16 or Tue, Mar 30."
    )
    expect own_diary(vera.client).to_answer.map(card => "{card.slot.date}")
      == ["2027-03-09", "2027-03-23", "2027-04-06"]
  })
}

test "a repeat that runs too far ahead asks for nothing" with scenarios {
  play(() => {
    (vera, omar) = (van_driver("vera"), approved_organizer("omar"))
    date = march(1).plus_days(170) else never
    request = Request { ..on_day(1), date, repeat: :weekly, date_count: 3 }
    expect omar.send(Server.requests.make(vera.van, "Van driving", request)) fails e
      and e.message.contains("180 days")
    expect stored_rows("bookings").is_empty()
  })
}

test "a request holds its hours once, even if the server crashes or its disk fails" with scenarios {
  set_time_limit(5m)
  play(() => {
    (vera, omar) = (van_driver("vera"), approved_organizer("omar"))
    same_call = omar.with_header("idempotency-key", "first-request")
    _ = simulate(() => same_call.post_call(requesting(vera.van, 9)))
    expect asks(same_call, vera.van, 9)
    expect own_diary(vera.client).tally.asked == 180
  })
}
