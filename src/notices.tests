import server/scenarios {
  Behavior, Checkpoint, checkpoint, kill, move_clock, set_peer, set_peer_behavior, start,
  stored_rows, wait,
}
import ./actions { Action, Stage }
import ./main { play }
import ./requests { Request }
import ./helpers/mailboxes { Mail, inbox }
import ./helpers/readings { first_request, open_request }
import ./helpers/steps { acting, asks, does, moves_to, moving, on_day, to_day }
import ./helpers/towns { Town, after_accepting, after_asking, town }
import ./helpers/users { approved_organizer, van_driver }

// Runs a step, and returns the one mail that it sends to this person.
fn only_mail_to(name: Str, step: fn()) -> Mail {
  wait(20s)
  since = checkpoint()
  step()
  wait(20s)
  sent = inbox(name, since)
  expect sent.size == 1
  sent[0]
}

test "each side is mailed what the other has done" with scenarios {
  play(() => {
    (vera, omar) = (van_driver("vera"), approved_organizer("omar"))
    twice = Request { ..on_day(9), repeat: :fortnightly, date_count: 2 }
    asked = only_mail_to(
      "vera",
      () => _ = omar.send(Server.requests.make(vera.van, "Van driving", twice)),
    ).body
    expect asked.contains("Tuesday, March 9, 9:00 am to 11:00 am") and asked.contains("March 23")

    accepted =
      only_mail_to("omar", () => vera.client.send(acting(first_request(omar), :accept))).body
    expect accepted.contains("accepted") and not accepted.contains("555-0100")
    expect only_mail_to("vera", () => omar.send(acting(first_request(omar), :withdraw))).body
      .contains("canceled")
    expect only_mail_to("omar", () => wait(72h)).body.contains("expired")
  })
}

test "an organizer is mailed when a volunteer declines or cancels" with scenarios {
  play(() => {
    (vera, omar) = (van_driver("vera"), approved_organizer("omar"))
    expect asks(omar, vera.van, 9)
    expect only_mail_to("omar", () => vera.client.send(acting(first_request(omar), :decline))).body
      .contains("declined")
    expect asks(omar, vera.van, 8)
    vera.client.send(acting(first_request(omar), :accept))
    expect only_mail_to("omar", () => vera.client.send(acting(first_request(omar), :drop))).body
      .contains("had to cancel")
  })
}

// No claim covers mail, and the test of two worlds doesn't read it. So this checks every word.
test "an organizer's mail says what happened, and nothing more about the volunteer" with scenarios {
  play(() => {
    (vera, omar) = (van_driver("vera"), approved_organizer("omar"))
    expect asks(omar, vera.van, 9)
    (action, subject) = each(
      (some(Action.accept), "Your request has been accepted"),
      (some(Action.decline), "Your request has been declined"),
      (some(Action.drop), "Your volunteer has had to cancel"),
      (none, "Your request has expired"),
    )
    if action == :drop { vera.client.send(acting(first_request(omar), :accept)) }

    mail = only_mail_to("omar", () => {
      if action is some(chosen) {
        vera.client.send(acting(first_request(omar), chosen))
      } else {
        wait(72h)
      }
    })

    expect mail.lines() == [
      "{subject}.",
      "vera for Food Bank (Van driving)",
      "Tuesday, March 9, 9:00 am to 11:00 am",
      "https://app.example",
    ]
  })
}

// The relay answers "try later" for this person, and takes everyone else's mail.
fn put_off_mail_to(name: Str) {
  deferral = Behavior { response: :status(451), path: "{name}@example.com" }
  set_peer_behavior("smtp", deferral, optional: true)
}

fn take_all_mail() { set_peer("smtp", :ok, optional: true) }

// Each mail's subject and the last day that it gives, as in "A job has moved: 14".
fn subjects_and_days(name: Str, since: Checkpoint) -> List<Text> {
  inbox(name, since).map(it => {
    line = it.lines().last_where(line => line.contains("March ")) else never
    Text("{it.subject}: {(line.cut_text("March ").1 else never).cut(',').0}")
  })
}

test "a mail that's put off isn't overtaken, and holds up nobody else's" with scenarios {
  play(() => {
    Town { ana, ben, omar, .. } = after_accepting()
    wait(20s)
    since = checkpoint()
    put_off_mail_to("ana")
    expect moves_to(omar, to_day(14)) and asks(omar, ben.van, 20)
    wait(1s)
    expect subjects_and_days("ben", since) == ["A group has asked for your help: 20"]
    wait(19s)
    expect subjects_and_days("ana", since).is_empty()
    take_all_mail()

    (restarts, cancels) = (each(false, true), each(false, true))
    if restarts {
      kill()
      start([])
    }

    if cancels {
      omar.send(acting(open_request(ana), :withdraw))
    } else {
      expect moves_to(omar, to_day(15))
    }

    wait(1h)
    last = if cancels { "A group has canceled its request: 14" } else { "A job has moved: 15" }
    expect subjects_and_days("ana", since) == ["A job has moved: 14", last]
  })
}

test "a repeat's mail that's put off isn't overtaken by one about a single date" with scenarios {
  play(() => {
    Town { ana, omar, .. } = town()
    since = checkpoint()
    put_off_mail_to("ana")
    twice = Request { ..on_day(13), repeat: :weekly, date_count: 2 }
    _ = omar.send(Server.requests.make(ana.van, "Van driving", twice))
    wait(20s)
    take_all_mail()
    omar.send(acting(open_request(ana), :withdraw))

    wait(1h)
    expect subjects_and_days("ana", since)
      == ["A group has asked for your help: 20", "A group has canceled its request: 20"]
    expect inbox("ana", since)[0].body.contains("Saturday, March 13")
  })
}

test "an organizer isn't told of an acceptance after its cancellation" with scenarios {
  play(() => {
    (ana, since) = (after_asking().ana, checkpoint())
    put_off_mail_to("omar")
    does(ana, :accept)
    wait(20s)
    take_all_mail()
    does(ana, :drop)
    wait(1h)
    expect subjects_and_days("omar", since)
      == ["Your request has been accepted: 13", "Your volunteer has had to cancel: 13"]
  })
}

test "mail that the relay will never take holds up no other group's, and is given up in the end"
    with scenarios {
  play(() => {
    (ana, omar, pia) = (van_driver("ana"), approved_organizer("omar"), approved_organizer("pia"))
    since = checkpoint()
    put_off_mail_to("ana")
    expect asks(omar, ana.van, 13) and moves_to(omar, to_day(14))
    wait(20s)
    take_all_mail()
    expect asks(pia, ana.van, 20)
    wait(1s)
    expect subjects_and_days("ana", since) == ["A group has asked for your help: 20"]

    // The relay then refuses both of Omar's mails, or puts off the first for its three days.
    is_refused = each(true, false)
    if is_refused { set_peer("smtp", :status(550)) } else { put_off_mail_to("ana") }
    wait(73h)
    take_all_mail()
    wait(1h)
    left: List<Text> = if is_refused { [] } else { ["A job has moved: 14"] }
    expect subjects_and_days("ana", since)[1..] == left and stored_rows("outbox").is_empty()
    expect since.was_logged("gave up on a mail")
  })
}

type Trouble = takes_all | puts_off_ana | puts_off_omar | is_down | server_restarts
type Pause = Int where 0 <= it <= 400

// The trouble begins, the job is carried on or ended by whoever's turn it is, and `seconds` pass.
data Event { trouble: Trouble, ends_job: Bool, seconds: Pause }

type Events = List<Event> where it.size <= 9

test "everyone gets their mail in the order that things happened, whatever the relay does" (
  events: Events,
) with scenarios {
  set_time_limit(5m)
  play(() => {
    (ana, omar) = (van_driver("ana"), approved_organizer("omar"))
    since = checkpoint()
    var to_ana = List<Text>(), to_omar = List<Text>(), stage = Stage.withdrawn, day = 9
    for count, Event { trouble, ends_job, seconds } in events {
      take_all_mail()
      match trouble {
        :takes_all => {}
        :puts_off_ana => put_off_mail_to("ana")
        :puts_off_omar => put_off_mail_to("omar")
        :is_down => set_peer("smtp", :down, optional: true)
        :server_restarts => {
          kill()
          start([])
        }
      }

      // Omar has three tries a day.
      if stage is not :pending and day % 3 == 0 and count > 0 { move_clock(24h) }
      match (stage, ends_job) {
        (:pending, false) => {
          does(ana, :accept)
          to_omar.push("Your request has been accepted: {day}")
        }
        (:pending, true) => {
          omar.send(acting(open_request(ana), :withdraw))
          to_ana.push("A group has canceled its request: {day}")
        }
        (:accepted, false) => {
          day += 1
          expect omar.send(moving(open_request(ana), to_day(day)))
          to_ana.push("A job has moved: {day}")
        }
        (:accepted, true) => {
          does(ana, :drop)
          to_omar.push("Your volunteer has had to cancel: {day}")
        }
        else => {
          day += 1
          expect asks(omar, ana.van, day)
          to_ana.push("A group has asked for your help: {day}")
        }
      }

      stage = match (stage, ends_job) {
        (:pending | :accepted, true) => :withdrawn
        (:pending, false) => :accepted
        else => :pending
      }

      wait(1s * seconds + 1s)

      // Someone whose own mail has never been put off has all of it already.
      so_far = events[..count + 1].map(it => it.trouble)
      if not so_far.any(it => it is :puts_off_ana | :is_down) {
        expect subjects_and_days("ana", since) == to_ana
      }

      if not so_far.any(it => it is :puts_off_omar | :is_down) {
        expect subjects_and_days("omar", since) == to_omar
      }
    }

    take_all_mail()
    wait(1h)
    expect subjects_and_days("ana", since) == to_ana and subjects_and_days("omar", since) == to_omar
  })
}
