import tasks
import server/scenarios { kill, start, wait }
import ./bookings
import ./main { play }
import ./requests { Request }
import ./helpers/calendar { march }
import ./helpers/readings { first_request }
import ./helpers/steps { acting, asks, moves_to, on_day, requesting, to_day }
import ./helpers/users { approved_organizer, offers, van_driver, volunteer }

const none_left = "You've tried this volunteer 3 times today. Ask someone else, or try tomorrow."

test "asking for shorter and shorter jobs uses up one organizer's tries for the day"
    with scenarios {
  play(() => {
    (vera, omar) = (van_driver("vera", hours: 4), approved_organizer("omar"))
    for until in [17, 16, 15] { expect not asks(omar, vera.van, 9, to: until) }
    for until in [14, 10] {
      expect asks(omar, vera.van, 9, to: until) fails e and e.message.contains("3 times today")
    }

    expect asks(approved_organizer("pia"), vera.van, 10, to: 10)
    wait(24h)
    expect asks(omar, vera.van, 9, to: 10)
  })
}

test "asking for longer and longer jobs uses up the tries, though each is taken and withdrawn"
    with scenarios {
  play(() => {
    (vera, omar) = (van_driver("vera", hours: 7), approved_organizer("omar"))
    for hours in 1..=3 {
      expect asks(omar, vera.van, 9, to: 9 + hours)
      waiting = omar.send(Server.bookings.requested()).filter(card => card.stage is :pending)
      omar.send(acting(waiting[0], :withdraw))
    }

    // Up to six hours would fit, and seven wouldn't.
    for hours in 4..=7 {
      expect asks(omar, vera.van, 9, to: 9 + hours) fails e and e.message == none_left
    }
  })
}

test "moving a job uses up the same tries, whether it fits or not, but a mistake uses none"
    with scenarios {
  play(() => {
    (vera, omar) = (van_driver("vera", hours: 5), approved_organizer("omar"))
    expect asks(omar, vera.van, 9)
    wait(1h)  // It's now just after 5 am.
    for mistake in [to_day(9), to_day(9, to: 8), to_day(1, from: 6)] {
      expect moves_to(omar, mistake) fails e and e.message != none_left
    }

    expect not moves_to(omar, to_day(9, to: 14)) and moves_to(omar, to_day(9, to: 13))
    expect moves_to(omar, to_day(9, to: each(10, 17))) fails e and e.message == none_left
    expect asks(omar, vera.van, 10) fails e and e.message == none_left
    expect first_request(omar).slot.end == 13 * 60

    wait(24h)
    expect moves_to(omar, to_day(10))
  })
}

test "piling up short jobs uses up the tries, though none is withdrawn" with scenarios {
  play(() => {
    (vera, omar) = (van_driver("vera", hours: each(7, 20)), approved_organizer("omar"))
    for day in 9..=11 { expect asks(omar, vera.van, day, to: 10) }
    expect asks(omar, vera.van, 12, to: 10) fails e and e.message == none_left
  })
}

test "a repeat uses a try, though one of its dates always fits" with scenarios {
  play(() => {
    (vera, omar) = (van_driver("vera"), approved_organizer("omar"))
    expect asks(approved_organizer("pia", "Scouts"), vera.van, 20, from: 7, to: 21)
    twice = Request { ..on_day(9), repeat: :four_weekly, date_count: 2 }
    for hours in reverse 4..=12 {
      call =
        Server.requests.make(vera.van, "Van driving", Request { ..twice, end: (9 + hours) * 60 })
      if hours < 10 {
        expect omar.send(call) fails e and e.message == none_left
        continue
      }

      expect omar.send(call).unavailable == [march(9)]
      waiting = omar.send(Server.bookings.requested()).filter(card => card.stage is :pending)
      omar.send(acting(waiting[0], :withdraw))
    }
  })
}

test "tries cover all of one volunteer's entries, outlast a restart, and end at the town's midnight"
    with scenarios {
  play(() => {
    (vera, omar) = (van_driver("vera", hours: 40), approved_organizer("omar"))
    first_aid = offers(vera.client, "First aid")
    for day in 9..=11 { expect asks(omar, vera.van, day) }
    expect asks(omar, offers(volunteer("walt"), "First aid"), 12, heading: "First aid")

    kill()
    start([])
    wait(19h + 55m)  // In the town it's now five to midnight.
    expect asks(omar, first_aid, 12, heading: "First aid") fails e and e.message == none_left
    wait(5m)
    expect asks(omar, first_aid, 12, heading: "First aid")
  })
}

// The owner accepts this limit, and the allowance form tells volunteers of it.
test "a day's three tries are enough to measure an allowance, if they're repeats" with scenarios {
  play(() => {
    allowance = each(3, 10, 23, 60)
    (omar, van) =
      (approved_organizer("omar"), offers(volunteer("vera", allowance), "Van driving", 0))
    var measured = 0
    for (day, hours) in [(1, 12), (2, 4), (3, 1)] {
      request = Request { ..on_day(day, to: 9 + hours), repeat: :weekly, date_count: 5 }
      measured += hours * omar.send(Server.requests.make(van, "Van driving", request)).asked.size
    }

    expect measured == allowance
  })
}

test "a mistake in the form costs no try" with scenarios {
  play(() => {
    (vera, omar) = (van_driver("vera"), approved_organizer("omar"))
    expect asks(omar, vera.van, 9, to: 8) fails e and e.message.contains("end after it starts")
    for day in 9..=11 { expect asks(omar, vera.van, day) }
  })
}

test "of five requests that an organizer sends at once, three are answered" with scenarios {
  play(() => {
    simulate(only: [], () => {
      (vera, omar) = (van_driver("vera", hours: 40), approved_organizer("omar"))
      statuses = tasks.map_index(5, i => omar.post_call(requesting(vera.van, 9 + i)).status())
      expect statuses.sorted() == [200, 200, 200, 400, 400]
    })
  })
}
