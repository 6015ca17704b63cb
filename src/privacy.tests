// Each test plays a scene twice, changing only a secret. It fails if any route then sends an
// outsider something different.
import server/scenarios { Reply, TestClient, anonymous, wait }
import server/two_worlds
import ../share/dates { Weekday }
import ./main { play }
import ./people
import ./rest
import ./terms { Terms }
import ./helpers/calendar { march }
import ./helpers/readings { asked, first_request, names_listed }
import ./helpers/steps {
  accept_all, acting, appeals_for, asks, books, does, moves_to, moving, on_day, requesting, to_day,
}
import ./helpers/towns { Town, after_accepting }
import ./helpers/users {
  Driver, approved_organizer, change_terms, invited, offers, signed_in, van_driver, volunteer,
}

test "until they accept, an organizer can't tell a volunteer's allowance or phone" with scenarios {
  set_time_limit(10m)
  two_worlds.run(play, worlds => {
    (vera, omar) = (van_driver("vera"), approved_organizer("omar"))
    _ = worlds.secretly_either(
      owner: vera.client,
      outsiders: [omar, anonymous()],
      () => change_terms(vera.client, Terms { allowance: 40, phone: "555-0111" }),
      () => change_terms(vera.client, Terms { allowance: 90, phone: "555-0122" }),
    )

    expect asks(omar, vera.van, 9) and asks(omar, vera.van, 10)
    vera.client.send(acting(first_request(omar), :decline))
  })
}

test "an organizer can't tell a volunteer who is spent from one who is resting" with scenarios {
  set_time_limit(10m)
  two_worlds.run(play, worlds => {
    (vera, omar) = (van_driver("vera"), approved_organizer("omar"))
    books(omar, vera, 1)
    wait(8h)

    // In one world that job takes all her hours. In the other she rests for the rest of the month.
    id = first_request(omar).id
    _ = worlds.secretly_either(
      owner: vera.client,
      outsiders: [omar],
      () => {
        for day in 1..=31 { vera.client.send(Server.rest.set_date(march(day), true)) }
        vera.client.post_call(Server.bookings.confirm_time(id, 60))
      },
      () => vera.client.post_call(Server.bookings.confirm_time(id, 20 * 60)),
    )

    expect names_listed(omar, march(9)).is_empty() and not asks(omar, vera.van, 9)
  })
}

test "an organizer can't tell a volunteer who gives no hours from one who rests every day"
    with scenarios {
  set_time_limit(10m)
  two_worlds.run(play, worlds => {
    (vera, omar) = (van_driver("vera"), approved_organizer("omar"))
    _ = worlds.secretly_either(
      owner: vera.client,
      outsiders: [omar],
      () => change_terms(vera.client, Terms { allowance: 0, phone: "555-0100" }),
      () => {
        for weekday in Weekday.all { vera.client.send(Server.rest.set_weekday(weekday, true)) }
        change_terms(vera.client, Terms { allowance: 20, phone: "555-0100" })
      },
    )

    expect names_listed(omar) == ["vera"]
    expect names_listed(omar, march(9)).is_empty() and not asks(omar, vera.van, 9)
  })
}

type Reason = booked | asked_for | resting | spent

// Each reason leaves Vera unable to help on March 31. Pia asks for her in every case, since the
// directory's order is meant to show who has been asked lately.
fn make_unavailable(vera: Driver, pia: TestClient, reason: Reason) -> Reply {
  until = if reason is :booked | :asked_for { 22 } else { 8 }
  reply = pia.post_call(requesting(vera.van, 31, from: 7, to: until))
  if reason is :resting | :spent { vera.client.send(acting(first_request(pia), :decline)) }

  match reason {
    :booked => accept_all(vera.client)
    :asked_for => {}
    :resting => vera.client.send(Server.rest.set_date(march(31), true))
    :spent => {
      expect asks(pia, vera.van, 29, from: 7, to: 16) and asks(pia, vera.van, 30, from: 7, to: 16)
      accept_all(vera.client)
    }
  }

  reply
}

test "an organizer can't tell another group's booking from a request, a rest day or spent hours"
    with scenarios {
  set_time_limit(10m)
  reason = each(Reason.asked_for, Reason.resting, Reason.spent)
  two_worlds.run(play, worlds => {
    // Omar looks on the month's last day, when spent hours rule out no more dates than the others.
    wait(24h * 28)
    (vera, omar) = (van_driver("vera"), approved_organizer("omar"))
    pia = approved_organizer("pia", "Scouts")
    _ = offers(volunteer("walt"), "Van driving")
    _ = worlds.secretly_either(
      owner: vera.client,
      outsiders: [omar],
      () => make_unavailable(vera, pia, reason),
      () => make_unavailable(vera, pia, :booked),
    )

    wait(48h)
    expect names_listed(omar, march(31)) == ["walt"] and not asks(omar, vera.van, 31)
    twice = Request { ..on_day(31), repeat: :weekly, date_count: 2 }
    expect omar.send(Server.requests.make(vera.van, "Van driving", twice)).unavailable
      == [march(31)]
  })
}

test "an organizer can't tell why an appeal passed someone over" with scenarios {
  set_time_limit(10m)
  two_worlds.run(play, worlds => {
    (omar, ana, ben) = (approved_organizer("omar"), van_driver("ana").client, van_driver("ben"))

    // An hour's job fits in neither world, so a search doesn't tell them apart either.
    _ = worlds.secretly_either(
      owner: ana,
      outsiders: [omar, ben.client],
      () => change_terms(ana, Terms { allowance: 1, phone: "555-0100" }),
      () => {
        for weekday in Weekday.all { ana.send(Server.rest.set_weekday(weekday, true)) }
        change_terms(ana, Terms { allowance: 20, phone: "555-0100" })
      },
    )

    _ = appeals_for(omar, 1)
    does(ben, :decline)
    expect asked(omar) == ["ben declined"]
  })
}

test "with no try left at someone, an appeal goes the same whatever their hours" with scenarios {
  play(() => {
    (omar, ana, ben) = (approved_organizer("omar"), van_driver("ana"), van_driver("ben"))
    _ = change_terms(ana.client, Terms { allowance: 0, phone: "555-0100" })
    for _ in 0..3 { expect not asks(omar, ana.van, 13) }
    _ = change_terms(ana.client, Terms { allowance: each(0, 2, 3, 20), phone: "555-0100" })

    _ = appeals_for(omar, 2)
    does(ben, :decline)
    expect asked(omar) == ["ben declined"]
    expect omar.send(Server.appeals.mine()).map(it => it.short) == [2]
  })
}

test "a refusal is the same for a rest day, another booking and a lack of hours" with scenarios {
  play(() => {
    (vera, omar) = (van_driver("vera", hours: 7), approved_organizer("omar"))
    vera.client.send(Server.rest.set_date(march(8), true))
    expect asks(approved_organizer("pia"), vera.van, 9)
    for (day, until) in [(8, 11), (9, 11), (10, 17)] {
      expect omar.post_call(requesting(vera.van, day, to: until)).body
        == "\{\"asked\":[],\"unavailable\":[\"{march(day)}\"]}"
    }
  })
}

test "an organizer can't tell why a job couldn't be moved" with scenarios {
  set_time_limit(10m)
  two_worlds.run(play, worlds => {
    (vera, omar) = (van_driver("vera"), approved_organizer("omar"))
    expect asks(omar, vera.van, 9)
    _ = worlds.secretly_either(
      owner: vera.client,
      outsiders: [omar],
      () => change_terms(vera.client, Terms { allowance: 0, phone: "555-0100" }),
      () => {
        for weekday in Weekday.all { vera.client.send(Server.rest.set_weekday(weekday, true)) }
        change_terms(vera.client, Terms { allowance: 20, phone: "555-0100" })
      },
    )

    expect not moves_to(omar, to_day(10))
  })
}

test "a refused move is the same for a rest day, another booking and a lack of hours"
    with scenarios {
  play(() => {
    (vera, omar) = (van_driver("vera", hours: 7), approved_organizer("omar"))
    vera.client.send(Server.rest.set_date(march(8), true))
    expect asks(approved_organizer("pia"), vera.van, 9) and asks(omar, vera.van, 20)
    wanted = each(to_day(8), to_day(9), to_day(10, to: 17))
    reply = omar.post_call(moving(first_request(omar), wanted))
    expect reply.status() == 200 and reply.body == "false"
  })
}

test "a move takes the contact details away until the new time is accepted" with scenarios {
  play(() => {
    Town { ana, omar, .. } = after_accepting()
    expect moves_to(omar, to_day(30)) and first_request(omar).contact is none
    does(ana, :accept)
    wait(24h * 28)
    expect first_request(omar).contact?.phone == "555-0100"
  })
}

test "a search doesn't show that someone has only an hour left" with scenarios {
  play(() => {
    (vera, omar) = (van_driver("vera", hours: each(1, 40)), approved_organizer("omar"))
    _ = offers(vera.client, "Checking accounts", travel: 0)
    expect names_listed(omar, march(9)) == ["vera", "vera"]
  })
}

test "only a coordinator can tell what a member's email address is" with scenarios {
  set_time_limit(10m)
  two_worlds.run(play, worlds => {
    (admin, (bo, _)) = (signed_in("admin"), invited("bo"))
    _ = worlds.secretly_either(
      owner: admin,
      outsiders: [bo, anonymous()],
      () => admin.post_call(Server.people.invite("Ann", "ann@example.com", :member)),
      () => admin.post_call(Server.people.invite("Ann", "amy@example.com", :member)),
    )
  })
}
