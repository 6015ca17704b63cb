// Who is asked next as an appeal's places are vacated, also when several people act at once.
import tasks
import server/scenarios { checkpoint, kill, start, wait }
import ./bookings
import ./main { play }
import ./rest
import ./shortfalls
import ./helpers/calendar { march, wait_until }
import ./helpers/mailboxes { first_lines }
import ./helpers/readings {
  asked, counts, deadline, hours_held, open_request, to_cover, tries_left,
}
import ./helpers/steps { acting, appealing, appeals_for, asks, dismissing, does }
import ./helpers/towns { Town, town }
import ./helpers/users { approved_organizer, change_details, set_standing, signed_in, van_driver }

test "a place passes on at a decline, and at an expiry with nobody signed in" with scenarios {
  play(() => {
    Town { ana, ben, cy, dee, omar, .. } = town()
    since = checkpoint()
    _ = appeals_for(omar, 2)
    expect asked(omar) == ["ana pending", "ben pending"]

    wait_until(1, 12)
    does(ana, :decline)
    expect deadline(cy) == "Tuesday, March 2 at 12:00 pm"

    wait_until(2, 9, 59)
    expect first_lines("dee", since).is_empty() and hours_held(ben) == 3
    wait_until(2, 10)
    expect first_lines("dee", since)
      == ["Food Bank has asked for your help (Van driving) at The hall:"]
    expect hours_held(ben) == 0

    wait_until(2, 11)
    for who in [cy, dee] { does(who, :accept) }
    wait_until(12, 10)
    expect omar.send(Server.bookings.requested()).filter_map(it => it.contact?.email)
      == ["cy@example.com", "dee@example.com"]
    expect first_lines("omar", since) == List.filled(2, "Your request has been accepted.")
    expect asked(omar) == ["ana declined", "ben expired", "cy accepted", "dee accepted"]
    expect counts(omar) == [2, 2, 0, 0]
  })
}

test "a cancellation goes down the line as it stands then, and not to the desk" with scenarios {
  play(() => {
    Town { ana, ben, omar, .. } = town()
    _ = appeals_for(omar, 1)
    does(ana, :accept)
    expect asks(approved_organizer("pia", "Scouts"), ben.van, 20)

    wait_until(5, 10)
    since = checkpoint()
    does(ana, :drop)
    expect asked(omar) == ["ana dropped", "cy pending"] and to_cover().is_empty()
    expect first_lines("omar", since) == ["Your volunteer has had to cancel."]
  })
}

test "someone who was skipped for want of a try is in line the next day" with scenarios {
  play(() => {
    Town { ana, ben, omar, .. } = town()
    ana.client.send(Server.rest.set_date(march(9), true))
    for _ in 0..3 { expect not asks(omar, ana.van, 9) }
    _ = appeals_for(omar, 1)
    expect asked(omar) == ["ben pending"]

    wait_until(2, 9)
    does(ben, :decline)
    expect asked(omar) == ["ben declined", "ana pending"] and tries_left(omar, ana) == 2
  })
}

test "someone who was passed over isn't tried again, though the job would now fit" with scenarios {
  play(() => {
    Town { ana, ben, omar, .. } = town()
    ana.client.send(Server.rest.set_date(march(13), true))
    _ = appeals_for(omar, 1)
    ana.client.send(Server.rest.set_date(march(13), false))
    does(ben, :decline)
    expect asked(omar) == ["ben declined", "cy pending"] and tries_left(omar, ana) == 2
  })
}

test "a newcomer is asked for a place that's vacated, and not for one that's already short"
    with scenarios {
  play(() => {
    Town { ana, omar, .. } = town()
    _ = appeals_for(omar, 6)
    _ = (van_driver("flo"), van_driver("gus"))
    since = checkpoint()
    does(ana, :decline)
    expect asked(omar).last() == "flo pending" and counts(omar) == [6, 0, 5, 1]
    expect first_lines("omar", since).is_empty()
  })
}

test "withdrawing someone needs one fewer, and asks nobody new" with scenarios {
  play(() => {
    Town { ana, cy, omar, .. } = town()
    _ = appeals_for(omar, 3)
    does(ana, :accept)
    omar.send(acting(open_request(cy), :withdraw))
    expect counts(omar) == [2, 1, 1, 0]
    omar.send(acting(open_request(ana), :withdraw))
    expect counts(omar) == [1, 0, 1, 0]
    expect asked(omar) == ["ana withdrawn", "ben pending", "cy withdrawn"]
  })
}

test "while its organizer awaits approval, a vacated place goes short, and stays so"
    with scenarios {
  play(() => {
    Town { ana, ben, cy, omar, .. } = town()
    _ = appeals_for(omar, 2)
    change_details(omar, "Scouts")
    since = checkpoint()
    does(ana, :decline)
    expect counts(omar) == [2, 0, 1, 1] and first_lines("omar", since).size == 1

    set_standing(omar, :approved)
    expect counts(omar) == [2, 0, 1, 1] and tries_left(omar, cy) == 3
    wait_until(2, 9)
    does(ben, :decline)
    expect asked(omar) == ["ana declined", "ben declined", "cy pending"]
    expect counts(omar) == [2, 0, 1, 1]
  })
}

test "a place that expired while the server was down passes on when it starts" with scenarios {
  play(() => {
    Town { ben, omar, .. } = town()
    _ = appeals_for(omar, 1)
    kill()
    wait_until(4, 15)
    start([])
    wait(5s)
    expect asked(omar) == ["ana expired", "ben pending"]
    expect deadline(ben) == "Friday, March 5 at 3:00 pm"
  })
}

test "answers, an expiry, cover and a dismissal arrive at once, and no place is filled twice"
    with scenarios {
  set_time_limit(5m)
  play(() => {
    (omar, admin) = (approved_organizer("omar"), signed_in("admin"))
    (ana, ben, _) = (van_driver("ana"), van_driver("ben"), van_driver("cy"))
    deadline = Clock.now() + 24h
    id = appeals_for(omar, 4)
    spare = ["dee", "eve", "flo", "gus", "hal"].map(name => van_driver(name))
    calls = [
      (ana.client, acting(open_request(ana), :accept)),
      (ben.client, acting(open_request(ben), :decline)),
      (admin, Server.shortfalls.ask(id, spare[3].van)),
      (admin, Server.shortfalls.ask(id, spare[4].van)),
      (omar, dismissing(id, 4)),
    ]

    wait(deadline - Clock.now() + each(-5ms, 0ms, 5ms))
    worked = simulate(only: [], () => {
      tasks.map_index(5, i => calls[i].0.post_call(calls[i].1).status() == 200)
    })

    wait(5s)

    // Just one of the last three gets the short place, and each that's vacated is filled once.
    (needed, accepted) = (4 - Int(worked[4]), Int(worked[0]))
    expect worked[2..].count(it => it) == 1
    expect counts(omar) == [needed, accepted, needed - accepted, 0]
    expect asked(omar).size == needed + 3 - accepted
  })
}

test "three groups appeal at once, and nobody is asked by two of them" with scenarios {
  set_time_limit(5m)
  play(() => {
    groups = [town().omar, approved_organizer("pia"), approved_organizer("quin")]
    made = simulate(only: [], () => tasks.map_index(3, i => groups[i].send(appealing(2))))
    expect made.map(it => it.short).sorted() == [0, 0, 1]
    expect groups.flat_map(group => asked(group)).sorted()
      == ["ana pending", "ben pending", "cy pending", "dee pending", "eve pending"]
  })
}

test "a place passes on once, even if the server crashes or its disk fails" with scenarios {
  set_time_limit(5m)
  play(() => {
    Town { ana, omar, .. } = town()
    _ = appeals_for(omar, 1)
    same_call = ana.client.with_header("idempotency-key", "first-answer")
    decline = acting(open_request(ana), :decline)
    _ = simulate(() => same_call.post_call(decline))
    same_call.send(decline)
    expect asked(omar) == ["ana declined", "ben pending"] and counts(omar) == [1, 0, 1, 0]
  })
}
