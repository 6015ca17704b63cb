import server/scenarios { checkpoint, last_as_reply, wait }
import ./actions { Action }
import ./bookings { acting, first_request }
import ./main { play }
import ./requests { Cast, Request, asks, cast, on_day }

// Runs a step, and returns the one mail that it sends to this person.
fn mail_to(name: Str, step: fn()) -> Text {
  wait(20s)
  since = checkpoint()
  step()
  wait(20s)
  sent = since.outgoing_calls("MAIL {name}@example.com")
  expect sent.size == 1
  copy last_as_reply(sent).body
}

test "each side is mailed what the other has done" with scenarios {
  play(() => {
    Cast { vera, omar, van } = cast()
    twice = Request { ..on_day(9), repeat: :fortnightly, date_count: 2 }
    asked = mail_to("vera", () => _ = omar.send(Server.requests.make(van, twice)))
    expect asked.contains("Tuesday, March 9, 9:00 am to 11:00 am") and asked.contains("March 23")

    accepted = mail_to("omar", () => vera.send(acting(first_request(omar), :accept)))
    expect accepted.contains("accepted") and not accepted.contains("555-0100")
    expect mail_to("vera", () => omar.send(acting(first_request(omar), :withdraw)))
      .contains("canceled")
    expect mail_to("omar", () => wait(72h)).contains("expired")
  })
}

test "an organizer is mailed when a volunteer declines or cancels" with scenarios {
  play(() => {
    Cast { vera, omar, van } = cast()
    expect asks(omar, van, 9)
    expect mail_to("omar", () => vera.send(acting(first_request(omar), :decline)))
      .contains("declined")
    expect asks(omar, van, 8)
    vera.send(acting(first_request(omar), :accept))
    expect mail_to("omar", () => vera.send(acting(first_request(omar), :drop)))
      .contains("had to cancel")
  })
}

// No claim covers mail, and the test of two worlds doesn't read it. So this checks every word.
test "an organizer's mail says what happened, and nothing more about the volunteer" with scenarios {
  play(() => {
    Cast { vera, omar, van } = cast()
    expect asks(omar, van, 9)
    (action, subject) = each(
      (some(Action.accept), "Your request has been accepted"),
      (some(Action.decline), "Your request has been declined"),
      (some(Action.drop), "Your volunteer has had to cancel"),
      (none, "Your request has expired"),
    )
    if action == :drop { vera.send(acting(first_request(omar), :accept)) }

    body = mail_to("omar", () => {
      if action is some(chosen) {
        vera.send(acting(first_request(omar), chosen))
      } else {
        wait(72h)
      }
    })

    expect body.lines().filter(line => not line.is_blank()) == [
      "{subject}.",
      "vera for Food Bank (Van driving)",
      "Tuesday, March 9, 9:00 am to 11:00 am",
      "https://app.example",
    ]
  })
}
