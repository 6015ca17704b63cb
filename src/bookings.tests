import tasks
import test_tabs { BrowserTab, css }
import server/scenarios { becomes_true, kill, start, wait }
import ./main { play }
import ./requests { Request }
import ./terms { Terms }
import ./helpers/calendar { wait_until }
import ./helpers/readings { first_request }
import ./helpers/steps { accept_all, acting, asks, books, on_day }
import ./helpers/users {
  approved_organizer, change_terms, offers, set_standing, signed_in, van_driver, volunteer,
}

test "an organizer has the contact details only while their request is accepted" with scenarios {
  play(() => {
    (vera, omar) = (van_driver("vera"), approved_organizer("omar"))
    expect asks(omar, vera.van, 9) and first_request(omar).contact is none
    vera.client.send(acting(first_request(omar), :accept))
    expect first_request(omar).contact
      == ContactDetails { phone: "555-0100", email: "vera@example.com" }

    if each(true, false) {
      vera.client.send(acting(first_request(omar), :drop))
    } else {
      set_standing(omar, :refused)
    }

    expect first_request(omar).contact is none
  })
}

test "each job has its own volunteer's details, which a suspended organizer loses though it stands"
    with scenarios {
  play(() => {
    (vera, omar) = (van_driver("vera"), approved_organizer("omar"))
    walt = volunteer("walt")
    expect asks(omar, vera.van, 1)
      and asks(omar, offers(walt, "First aid"), 1, from: 10, heading: "First aid")
    accept_all(vera.client)
    accept_all(walt)
    wait(8h)
    vera.client.send(Server.bookings.confirm_time(first_request(omar).id, 180))
    expect omar.send(Server.bookings.requested()).filter_map(it => it.contact?.email)
      == ["vera@example.com", "walt@example.com"]

    set_standing(omar, each(:refused, :waiting))
    cards = omar.send(Server.bookings.requested())
    expect cards.map(it => it.stage) == [:worked, :accepted] and cards.all(it => it.contact is none)
  })
}

test "contact details lapse as the seventh day after the job ends, whatever time was confirmed"
    with scenarios, test_tabs {
  play(() => {
    (vera, omar) = (van_driver("vera"), approved_organizer("omar"))
    books(omar, vera, 9)
    wait_until(12, 12)
    if each(some(180), some(0), none) is some(minutes) {
      vera.client.send(Server.bookings.confirm_time(first_request(omar).id, minutes))
    }

    wait_until(16, 23, 59)
    tab = omar.open_tab("/requests?period=past")
    expect tab.texts(css("h3, .contact a"))
      == ["vera · Van driving", "555-0100", "vera@example.com"]

    wait_until(17, 0)
    sent = omar.post_call(Server.bookings.requested()).body
    expect sent.contains("vera") and not sent.contains("555-0100") and not sent.contains("vera@")
    expect becomes_true(5s, () => tab.texts(css("h3, .contact a")) == ["vera · Van driving"])
  })
}

test "each date of a repeat lapses by itself, so an old one doesn't show a new number"
    with scenarios {
  play(() => {
    (vera, omar) = (van_driver("vera"), approved_organizer("omar"))
    twice = Request { ..on_day(9), repeat: :weekly, date_count: 2 }
    _ = omar.send(Server.requests.make(vera.van, "Van driving", twice))
    accept_all(vera.client)

    wait_until(20, 12)
    _ = change_terms(vera.client, Terms { allowance: 20, phone: "555-0142" })
    expect omar.send(Server.bookings.requested()).map(it => it.contact?.phone) == [none, "555-0142"]
    wait_until(24, 0)
    expect omar.send(Server.bookings.requested()).map(it => it.contact) == [none, none]
  })
}

test "declining or canceling gives back exactly the hours held, and only once" with scenarios {
  play(() => {
    (vera, omar) = (van_driver("vera", hours: 5), approved_organizer("omar"))
    expect asks(omar, vera.van, 9) and asks(omar, vera.van, 10, to: 10)
    action = each(Action.decline, Action.drop, Action.withdraw)
    if action is :drop { vera.client.send(acting(first_request(omar), :accept)) }

    (person, call) =
      (if action is :withdraw { omar } else { vera.client }, acting(first_request(omar), action))
    person.send(call)
    expect person.send(call) fails e and e.kind is :invalid
    pia = approved_organizer("pia")
    expect not asks(pia, vera.van, 9, to: 12) and asks(pia, vera.van, 9, to: 11)
  })
}

test "a request holds its hours for three days, even if the server is down" with scenarios {
  play(() => {
    (vera, omar) = (van_driver("vera", hours: 3), approved_organizer("omar"))
    expect asks(omar, vera.van, 9)
    accepting = acting(first_request(omar), :accept)
    wait(71h + 59m)
    expect not asks(omar, vera.van, 10)

    kill()
    wait(2m)
    start([])
    wait(5s)
    expect vera.client.send(accepting) fails e and e.message == "That request has expired."
    expect first_request(omar).stage is :expired and asks(omar, vera.van, 10)
  })
}

test "a request for today expires when the volunteer would have set out" with scenarios {
  play(() => {
    (vera, omar) = (van_driver("vera"), approved_organizer("omar"))
    expect asks(omar, vera.van, 1, from: 9)
    expect "{first_request(omar).expires}".starts_with("2027-03-01T08:30")
  })
}

fn deadlines_on(tab: BrowserTab) -> List<Text> {
  tab.texts(css(".standing span:not(.status):not(.held)"))
}

test "both sides are shown when a request expires, though the clocks go forward in between"
    with scenarios, test_tabs {
  play(() => {
    (vera, omar) = (van_driver("vera"), approved_organizer("omar"))
    wait_until(12, 10)
    expect asks(omar, vera.van, 20) and asks(omar, vera.van, 13)
    for tab in [omar.open_tab("/requests"), vera.client.open_tab("/diary")] {
      expect deadlines_on(tab)
        == ["Expires Saturday, March 13 at 8:30 am", "Expires Monday, March 15 at 11:00 am"]
    }
  })
}

test "a request expires in the minute that's shown, at whatever hour it's made"
    with scenarios, test_tabs {
  set_time_limit(5m)
  (day, hour) = (each(10, 11, 12), each(0..24))

  // This counts the hours since March 1 on the town's clocks, which skip 2 am on Sunday the 14th.
  var due = (day + 2) * 24 + hour
  if due >= 13 * 24 + 2 { due += 1 }
  (due_day, due_hour) = (due / 24 + 1, due % 24)
  weekday = ["Saturday", "Sunday", "Monday", "Tuesday"][due_day - 13]
  clock: Text = "{if due_hour % 12 == 0 { 12 } else { due_hour % 12 }}:07 {if due_hour < 12 { "am" } else { "pm" }}"

  play(() => {
    (vera, omar) = (van_driver("vera"), approved_organizer("omar"))
    wait_until(day, hour, 7)
    wait(40s)
    expect asks(omar, vera.van, 20)

    // A test's browser is on UTC, which is hours ahead of the town.
    for (client, address) in [(omar, "/requests"), (vera.client, "/diary")] {
      tab = client.open_tab(address)
      expect deadlines_on(tab) == ["Expires {weekday}, March {due_day} at {clock}"]
      tab.close()
    }

    wait_until(due_day, due_hour, 7)
    expect first_request(omar).stage is :pending
    wait(1m)
    expect first_request(omar).stage is :expired
  })
}

test "if one accepts as the other withdraws, exactly one of them succeeds" with scenarios {
  play(() => {
    simulate(only: [], () => {
      (vera, omar) = (van_driver("vera", hours: 3), approved_organizer("omar"))
      expect asks(omar, vera.van, 9)
      shown = first_request(omar)
      racing = [
        vera.client.new_call(acting(shown, :accept)),
        omar.new_call(acting(shown, :withdraw)),
      ]
      won = tasks.map_index(2, i => racing[i].send().status() == 200)
      expect won[0] != won[1]
      expect asks(omar, vera.van, 10) == won[1]
    })
  })
}

test "only the volunteer accepts, and a stranger can do nothing" with scenarios {
  play(() => {
    (vera, omar) = (van_driver("vera"), approved_organizer("omar"))
    expect asks(omar, vera.van, 9)
    (shown, rival) = (first_request(omar), approved_organizer("pia"))
    expect omar.send(acting(shown, :accept)) fails e and e.kind is :not_found
    expect signed_in("admin").send(acting(shown, :accept)) fails e and e.kind is :not_found
    expect vera.client.send(acting(shown, :withdraw)) fails e and e.kind is :not_found
    for action in Action.all {
      expect rival.send(acting(shown, action)) fails e and e.kind is :not_found
    }
  })
}

test "a job that has begun can't be canceled" with scenarios {
  play(() => {
    (vera, omar) = (van_driver("vera"), approved_organizer("omar"))
    expect asks(omar, vera.van, 1, from: 9)
    vera.client.send(acting(first_request(omar), :accept))
    wait(5h)
    expect first_request(omar).actions.is_empty()
    expect omar.send(acting(first_request(omar), :withdraw)) fails e and e.message.contains("begun")
    expect vera.client.send(acting(first_request(omar), :drop)) fails e
      and e.message.contains("begun")
  })
}

test "an organizer follows their requests, and withdraws one" with scenarios, test_tabs {
  play(() => {
    (vera, omar) = (van_driver("vera"), approved_organizer("omar"))
    expect asks(omar, vera.van, 12) and asks(omar, vera.van, 9, from: 13, to: 15)
    vera.client.send(acting(first_request(omar), :accept))
    expect asks(omar, vera.van, 1) and asks(approved_organizer("pia"), vera.van, 20)
    wait(24h)

    tab = omar.open_tab("/requests")
    expect tab.texts(css("#booked h3, #booked .when, #booked a"))
      == ["vera · Van driving", "1:00 pm to 3:00 pm · The hall", "555-0100", "vera@example.com"]
    expect tab.texts(css("#waiting .leaf b")) == ["12"] and tab.count(css(".contact")) == 1

    tab.click("Withdraw Van driving on Fri, Mar 12")
    tab.click("Withdraw it")
    expect tab.texts(css("#ended .status")) == ["Canceled by the group"]
    tab.click("Past")
    expect tab.texts(css(".leaf b, .status")) == ["1", "Expired"]
  })
}
