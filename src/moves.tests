import tasks
import test_tabs { css }
import server/scenarios { TestClient, becomes_true, checkpoint, wait }
import ../share/dates
import ./actions { Action, Stage }
import ./appeals { NewAppeal }
import ./bookings { Card }
import ./diary
import ./entry { Offer }
import ./main { play }
import ./requests { Request }
import ./rest
import ./terms { Terms }
import ./helpers/calendar { march, wait_until }
import ./helpers/mailboxes { first_lines, inbox }
import ./helpers/readings {
  asked, deadline, first_request, names_listed, own_diary, to_cover, tries_left,
}
import ./helpers/steps {
  accept_all, acting, asks, books, does, for_people, moves_to, moving, on_day, to_day,
}
import ./helpers/towns { Town, after_accepting, after_asking, after_asking_for_cover, town }
import ./helpers/users {
  Driver, approved_organizer, change_details, change_offer, change_terms, signed_in, van_driver,
}

const april_3 = NewTime { ..to_day(1), date: time.Date { year: 2027, month: 4, day: 3 } }

fn when(slot: Slot) -> Text { "{dates.short(slot.date)}, {slot.times()}" }

fn summary(card: Card) -> Text {
  from: Text = if card.moved_from is some(was) { ", from {when(was)}" } else { "" }
  "{card.stage.name} {when(card.slot)}{from}"
}

fn jobs(organizer: TestClient) -> List<Text> {
  organizer.send(Server.bookings.requested()).map(summary)
}

// The hours that are booked, and those that are waiting.
fn hours(who: Driver, month: time.Date = march(1)) -> (Int, Int) {
  tally = who.client.send(Server.diary.mine(month.year_month())).tally
  (tally.booked / 60, tally.asked / 60)
}

const as_it_was: List<Text> = ["accepted Sat, Mar 13, 9:00 am to 11:00 am"]

test "a moved job waits for a new answer, and its volunteer gets one mail" with scenarios {
  play(() => {
    Town { ana, omar, .. } = after_accepting()
    wait_until(2, 12)
    since = checkpoint()
    expect moves_to(omar, to_day(13, from: 10, to: 13))
    expect deadline(ana) == "Friday, March 5 at 12:00 pm" and hours(ana) == (0, 4)

    shown = "pending Sat, Mar 13, 10:00 am to 1:00 pm, from Sat, Mar 13, 9:00 am to 11:00 am"
    diary = own_diary(ana.client)
    expect jobs(omar) == [shown] and (diary.to_answer + diary.in_month).map(summary) == [shown]

    expect first_lines("ana", since).size == 1 and first_lines("omar", since).is_empty()
    expect inbox("ana", since)[0].lines() == [
      "Your job for Food Bank (Van driving) at The hall has moved, and needs a new answer.",
      "Old time: Saturday, March 13, 9:00 am to 11:00 am",
      "New time: Saturday, March 13, 10:00 am to 1:00 pm",
      "It fits your allowance, but you're free to decline. If you don't answer, it will expire.",
      "https://app.example",
    ]

    does(ana, :accept)
    expect first_lines("omar", since) == ["Your request has been accepted."]
      and hours(ana) == (4, 0)
  })
}

test "a moved job's hours go to the new month, and an answer to the old time is refused"
    with scenarios {
  play(() => {
    Town { ana, omar, .. } = after_asking()
    stale = own_diary(ana.client).to_answer[0]
    wait_until(1, 12)
    expect moves_to(omar, april_3)
    expect hours(ana) == (0, 0) and hours(ana, april_3.date) == (0, 3)
    expect deadline(ana) == "Thursday, March 4 at 12:00 pm"

    expect ana.client.send(acting(stale, each(:accept, :decline))) fails e
      and e.code == "changed_elsewhere"
    expect omar.send(acting(stale, :withdraw)) fails e and e.code == "changed_elsewhere"
    expect omar.send(moving(stale, to_day(20))) fails e and e.code == "changed_elsewhere"

    wait_until(4, 11, 59)
    expect asked(omar) == ["ana pending"] and hours(ana, april_3.date) == (0, 3)
    wait_until(4, 12, 1)
    expect asked(omar) == ["ana expired"] and hours(ana, april_3.date) == (0, 0)
  })
}

test "a moved job that's declined or expires ends as any request does" with scenarios {
  play(() => {
    Town { ana, omar, .. } = after_accepting()
    wait(1m)
    since = checkpoint()
    expect moves_to(omar, to_day(20))
    outcome = each("declined", "expired")
    if outcome == "declined" { does(ana, :decline) } else { wait(72h) }

    expect first_lines("omar", since) == [
      if outcome == "declined" {
        "Your request has been declined."
      } else {
        "Your request has expired."
      },
    ]
    expect jobs(omar)
      == ["{outcome} Sat, Mar 20, 9:00 am to 11:00 am, from Sat, Mar 13, 9:00 am to 11:00 am"]
    expect hours(ana) == (0, 0) and to_cover().is_empty() and not first_request(omar).may_move
    expect moves_to(omar, to_day(21)) fails e and e.message.contains(outcome)
  })
}

test "each date of a repeat moves by itself" with scenarios {
  play(() => {
    Town { ana, omar, .. } = town()
    weekly = Request { ..on_day(13), repeat: :weekly, date_count: 3 }
    _ = omar.send(Server.requests.make(ana.van, "Van driving", weekly))
    accept_all(ana.client)

    expect omar.send(moving(omar.send(Server.bookings.requested())[1], to_day(21)))
    expect hours(ana) == (6, 3)
      and jobs(omar) == [
        "accepted Sat, Mar 13, 9:00 am to 11:00 am",
        "pending Sun, Mar 21, 9:00 am to 11:00 am, from Sat, Mar 20, 9:00 am to 11:00 am",
        "accepted Sat, Mar 27, 9:00 am to 11:00 am",
      ]
  })
}

test "a move needs another time, and an hour's notice" with scenarios {
  play(() => {
    Town { ana, omar, .. } = after_accepting()
    wait(1m)
    since = checkpoint()
    expect moves_to(omar, to_day(13)) fails e
      and e.message.starts_with("That's when it is already.")
    expect moves_to(omar, NewTime { ..to_day(1, to: 12), start: 11 * 60 + 15 }) fails e
      and e.message.starts_with("That's too soon.")
    expect jobs(omar) == as_it_was and first_lines("ana", since).is_empty()

    expect moves_to(omar, NewTime { ..to_day(1, to: 13), start: 11 * 60 + 45 })
    expect deadline(ana) == "Monday, March 1 at 11:15 am"
    wait_until(1, 11, 16)
    expect asked(omar) == ["ana expired"] and hours(ana) == (0, 0)
  })
}

test "a job moves only to dates and times that the request form allows" with scenarios {
  play(() => {
    omar = after_accepting().omar
    last = NewTime { ..to_day(1), date: march(1).plus_days(180) else never }
    for (wanted, reason) in [
      (to_day(20, from: 11, to: 11), "It has to end after it starts."),
      (NewTime { ..last, date: march(1).plus_days(-1) else never }, "That date has passed."),
      (
        NewTime { ..last, date: march(2).plus_days(180) else never },
        "You can ask up to 180 days ahead.",
      ),
    ] {
      expect moves_to(omar, wanted) fails e and e.message == reason
    }

    expect jobs(omar) == as_it_was and moves_to(omar, last)
  })
}

test "a moved job's travel is what the entry now says" with scenarios {
  play(() => {
    Town { ana, omar, .. } = after_accepting()
    change_offer(ana, offer => Offer { ..offer, travel: 60 })
    expect moves_to(omar, to_day(13)) fails e
      and e.message.starts_with("That's when it is already.")
    expect moves_to(omar, to_day(20)) and hours(ana) == (0, 4)
  })
}

test "a job moves only if its volunteer is still listed under its heading" with scenarios {
  play(() => {
    Town { ana, omar, .. } = after_accepting()
    if each(true, false) {
      change_offer(ana, offer => Offer { ..offer, is_listed: false })
    } else {
      change_offer(ana, offer => Offer { ..offer, skill: "First aid" })
    }

    expect moves_to(omar, to_day(20)) fails e and e.message.contains("no longer listed")
    expect jobs(omar) == as_it_was and hours(ana) == (3, 0)
  })
}

test "only its organizer moves a job, until it starts, and never an appeal's" with scenarios {
  play(() => {
    Town { ana, ben, omar, .. } = after_accepting()
    job = first_request(omar)
    _ = omar.send(Server.appeals.make("Van driving", NewAppeal { ..for_people(1), date: march(6) }))
    if each(true, false) { does(ben, :accept) }
    expect omar.send(Server.bookings.requested()).map(it => (it.person, it.may_move))
      == [("ben", false), ("ana", true)]
    expect moves_to(omar, to_day(7)) fails e and e.message == "An appeal's requests can't be moved."

    expect not own_diary(ana.client).in_month[0].may_move
    for other in [approved_organizer("pia"), ana.client, signed_in("admin")] {
      expect other.send(moving(job, to_day(20))) fails e and e.kind is :not_found
    }

    wait_until(13, 8, 59)
    expect omar.send(Server.bookings.requested()).filter(it => it.may_move) == [job]
    wait_until(13, 9)
    expect omar.send(Server.bookings.requested()).all(it => not it.may_move)
    expect omar.send(moving(job, to_day(20))) fails e and e.message.contains("begun")
  })
}

test "an organizer who awaits a new approval can't move a job" with scenarios {
  play(() => {
    omar = after_accepting().omar
    change_details(omar, "Scouts")
    expect moves_to(omar, to_day(20)) fails e and e.kind is :forbidden
    expect jobs(omar) == as_it_was and not first_request(omar).may_move
  })
}

test "a move counts as asking, and a second one shows the time just before it" with scenarios {
  play(() => {
    Town { ben, omar, .. } = after_accepting()
    wait(1m)
    expect asks(approved_organizer("pia"), ben.van, 9) and names_listed(omar)[3..] == ["ana", "ben"]
    wait(1m)
    expect moves_to(omar, to_day(20)) and names_listed(omar)[3..] == ["ben", "ana"]
    expect moves_to(omar, to_day(27))
    expect jobs(omar)
      == ["pending Sat, Mar 27, 9:00 am to 11:00 am, from Sat, Mar 20, 9:00 am to 11:00 am"]
  })
}

test "a move that doesn't fit changes nothing but the tries" with scenarios {
  play(() => {
    Town { ana, ben, omar, .. } = after_accepting()
    pia = approved_organizer("pia", "Scouts")
    ana.client.send(Server.rest.set_date(march(14), true))
    expect asks(pia, ana.van, 15, from: 7, to: 19)
    wait(1m)
    expect asks(pia, ben.van, 15)
    wait(1m)
    (shown, since) = (first_request(omar), checkpoint())

    // These are a rest day, a clash on the way home, and an hour more than she has left.
    expect not moves_to(omar, each(to_day(14), to_day(15, from: 19, to: 20), to_day(13, to: 16)))
    expect first_request(omar) == shown
      and hours(ana) == (3, 13)
      and first_lines("ana", since).is_empty()
    expect names_listed(omar)[3..] == ["ana", "ben"]
    expect moves_to(omar, to_day(13, to: 15))
      and hours(ana) == (0, 20)
      and tries_left(omar, ana) == 0
  })
}

test "someone who is over their allowance is moved only to where the job fits" with scenarios {
  play(() => {
    Town { ana, omar, .. } = after_accepting()
    _ = change_terms(ana.client, Terms { allowance: 2, phone: "555-0100" })
    expect not moves_to(omar, to_day(13, from: 10, to: 12))
    expect moves_to(omar, to_day(13, from: 10, to: 11))
  })
}

test "a move frees the old time for another group" with scenarios {
  play(() => {
    (Town { ana, omar, .. }, pia) = (after_accepting(), approved_organizer("pia", "Scouts"))
    expect not asks(pia, ana.van, 13) and moves_to(omar, to_day(20))
    expect asks(pia, ana.van, 13) and not asks(pia, ana.van, 20)
  })
}

test "if a yes and a move arrive at once, the new time is never accepted" with scenarios {
  set_time_limit(5m)
  play(() => {
    Town { ana, omar, .. } = after_asking()
    shown = first_request(omar)
    racing = [ana.client.new_call(acting(shown, :accept)), omar.new_call(moving(shown, to_day(20)))]
    won = simulate(only: [], () => tasks.map_index(2, i => racing[i].send().status() == 200))
    now = first_request(omar)
    expect won[0] != won[1]
    expect (now.stage, now.slot.date)
      == if won[0] { (:accepted, march(13)) } else { (:pending, march(20)) }
  })
}

test "two moves and a request want one morning at once, and one of them gets it" with scenarios {
  set_time_limit(5m)
  play(() => {
    Town { ana, omar, .. } = after_accepting()
    (pia, quin) = (approved_organizer("pia"), approved_organizer("quin"))
    expect asks(pia, ana.van, 14)
    calls = [omar, pia].map(it => (it, moving(first_request(it), to_day(20))))
    won = simulate(only: [], () => tasks.map_index(3, i => {
      if i == 2 { asks(quin, ana.van, 20) } else { calls[i].0.send(calls[i].1) }
    }))

    expect won.count(it => it) == 1
    expect own_diary(ana.client).days[19].minutes == 180
    expect hours(ana) == if won[0] { (0, 6) } else if won[1] { (3, 3) } else { (3, 6) }
  })
}

test "a move at the moment of expiry gets a whole new deadline, or is refused" with scenarios {
  set_time_limit(5m)
  play(() => {
    Town { ana, omar, .. } = town()
    due = Clock.now() + 72h
    expect asks(omar, ana.van, 13)
    call = moving(first_request(omar), to_day(20))
    wait(due - Clock.now() + each(-50ms, -5ms, 0ms, 5ms, 50ms))
    is_moved = simulate(only: [], () => omar.post_call(call).status() == 200)
    wait(71h)
    expect (asked(omar)[0], hours(ana))
      == if is_moved { ("ana pending", (0, 3)) } else { ("ana expired", (0, 0)) }
  })
}

test "a move happens once, even if the server crashes or its disk fails" with scenarios {
  set_time_limit(5m)
  play(() => {
    Town { ana, omar, .. } = after_accepting()
    same_call = omar.with_header("idempotency-key", "first-move")
    call = moving(first_request(omar), april_3)
    _ = simulate(() => same_call.post_call(call))
    expect same_call.send(call)
    expect hours(ana) == (0, 0)
      and hours(ana, april_3.date) == (0, 3)
      and tries_left(omar, ana) == 1
  })
}

fn request_to(organizer: TestClient, name: Str) -> Card {
  organizer.send(Server.bookings.requested()).first_where(it => it.person == name) else never
}

test "cover moves only once it's accepted, and the cancellation stays off the desk" with scenarios {
  play(() => {
    Town { ben, omar, .. } = after_asking_for_cover(is_by_coordinator: each(true, false))
    expect not request_to(omar, "ben").may_move
    expect omar.send(moving(request_to(omar, "ben"), to_day(20))) fails e
      and e.message.contains("only once it's accepted")

    does(ben, :accept)
    expect request_to(omar, "ben").may_move
      and omar.send(moving(request_to(omar, "ben"), to_day(20)))
    expect to_cover().is_empty()

    match each("declines", "expires", "is withdrawn", "moves again") {
      "declines" => does(ben, :decline)
      "expires" => wait(73h)
      "is withdrawn" => omar.send(acting(request_to(omar, "ben"), :withdraw))
      else => {
        expect omar.send(moving(request_to(omar, "ben"), to_day(27)))
      }
    }

    expect to_cover().is_empty() and not request_to(omar, "ana").needs_cover
  })
}

test "moving one person's cover doesn't free another's that's unanswered" with scenarios {
  play(() => {
    Town { ben, cy, omar, .. } = after_asking_for_cover()
    books(omar, cy, 13)
    expect omar.send(moving(request_to(omar, "cy"), to_day(20)))
    expect not request_to(omar, "ben").may_move

    if each(true, false) {
      does(cy, :decline)
    } else {
      omar.send(acting(request_to(omar, "cy"), :withdraw))
    }

    does(ben, :decline)
    expect to_cover().is_empty()
  })
}

test "a moved job that's accepted and then canceled needs cover at its new time" with scenarios {
  play(() => {
    Town { ben, omar, .. } = after_asking_for_cover()
    does(ben, :accept)
    expect omar.send(moving(request_to(omar, "ben"), to_day(20)))
    does(ben, :accept)
    does(ben, :drop)
    expect to_cover().map(it => (it.canceled_by, it.slot.date)) == [("ben", march(20))]
  })
}

test "putting a second driver back an hour doesn't cover for the first" with scenarios {
  play(() => {
    Town { ana, ben, omar, .. } = after_accepting()
    expect asks(omar, ben.van, 13)
    does(ana, :drop)
    expect omar.send(moving(request_to(omar, "ben"), to_day(13, from: 10, to: 12)))
    does(ben, :accept)
    expect to_cover().map(it => it.canceled_by) == ["ana"]
  })
}

test "an organizer moves a job from their list, and both sides see it once"
    with scenarios, test_tabs {
  play(() => {
    Town { ana, omar, .. } = town()
    ana.client.send(Server.rest.set_date(march(14), true))
    books(omar, ana, 13, from: 14, to: 15)

    tab = omar.open_tab("/requests")
    expect tab.count(css(".moved")) == 0
    tab.click("Move Van driving on Sat, Mar 13")
    expect ["Date", "From", "Until"].map(it => tab.value(it)) == ["2027-03-13", "840", "900"]
    tab.click("Move it")
    expect tab.is_visible("That's when it is already. Choose another date or other times.")

    tab.type("Date", "2027-03-14")
    tab.click("Move it")
    expect tab.is_visible("ana isn't available then, so the job stays as it was.")

    tab.type("Date", "2027-03-20")
    tab.type("Until", "5:00 pm")
    tab.click("Move it")
    expect tab.is_visible("The job has moved, and ana has been asked again.")
    expect tab.count(css("form")) == 0

    diary = ana.client.open_tab("/diary")
    for shown in [tab, diary] {
      expect shown.texts(css(".leaf b, .when, .moved, .status")) == [
        "20",
        "2:00 pm to 5:00 pm · The hall",
        "Moved from Saturday, March 13, 2:00 pm to 3:00 pm",
        "Waiting for an answer",
      ]
    }

    expect diary.texts(css(".booking button, .held"))
      == ["Holds 4 h, travel included", "Accept", "Decline"]
  })
}

test "a yes is stopped if the job moves under the volunteer's eyes" with scenarios, test_tabs {
  play(() => {
    Town { ana, omar, .. } = after_asking()
    tab = ana.client.open_tab("/diary")
    expect moves_to(omar, to_day(13, from: 10, to: 13))
    expect becomes_true(5s, () => tab.count(css(".moved")) == 1)

    tab.click("Accept Van driving on Sat, Mar 13")
    expect asked(omar) == ["ana pending"]
    tab.click("Accept Van driving on Sat, Mar 13")
    expect asked(omar) == ["ana accepted"]
  })
}

test "Accept is refused on a page that still shows the old date" with scenarios, test_tabs {
  play(() => {
    Town { ana, omar, .. } = after_asking()
    tab = ana.client.open_tab("/diary")
    tab.set_network(:offline)
    expect moves_to(omar, april_3)
    tab.click("Accept Van driving on Sat, Mar 13")
    tab.set_network(:ok)
    wait(1m)
    expect asked(omar) == ["ana pending"] and tab.is_visible("Accept Van driving on Sat, Apr 3")
  })
}

test "only what can be moved has the button" with scenarios, test_tabs {
  play(() => {
    Town { cy, omar, .. } = after_asking_for_cover()
    expect asks(omar, cy.van, 20)
    _ = omar.send(Server.appeals.make("Van driving", NewAppeal { ..for_people(1), date: march(6) }))
    tab = omar.open_tab("/requests")
    expect tab.count(css("button", text: "Move")) == 1
      and tab.is_visible("Move Van driving on Sat, Mar 20")
  })
}

test "what was typed for one job doesn't turn up in another's form" with scenarios, test_tabs {
  play(() => {
    Town { ben, omar, .. } = after_asking()
    expect asks(omar, ben.van, 20)
    tab = omar.open_tab("/requests")
    tab.click("Move Van driving on Sat, Mar 13")
    tab.type("Date", "2027-03-14")
    if each(true, false) { tab.click("Go back") } else { tab.reload() }

    tab.click("Move Van driving on Sat, Mar 20")
    expect tab.value("Date") == "2027-03-20"
  })
}

test "a job is moved once, whatever the network does" with scenarios, test_tabs {
  play(() => {
    Town { ana, omar, .. } = after_asking()
    tab = omar.open_tab("/requests")
    tab.click("Move Van driving on Sat, Mar 13")
    tab.type("Date", "2027-03-20")
    wait(1m)
    since = checkpoint()
    tab.set_network(each(:lost_request(1), :lost_reply(1), :repeat(5s)))
    tab.click("Move it")
    wait(45s)
    expect first_request(omar).slot.date == march(20) and tab.count(css("form")) == 0
    expect first_lines("ana", since).size == 1 and tries_left(omar, ana) == 1
  })
}

// ## A model of two jobs, written from the rules alone

type Which = Int where 0 <= it <= 1
type Small = Int where 0 <= it <= 2

// A stale step is sent from a page that shows the job as it was first asked for.
type Step =
  | move(job: Which, is_stale: Bool, day: Small, from: Small, length: Small)
  | act(job: Which, is_stale: Bool, action: Action)
  | next_day

type Steps = List<Step> where it.size <= 14

// `days_left` is how many more days it may wait for an answer.
data Planned { time: NewTime, stage: Stage = :pending, days_left: Int = 3 }

fn Planned.minutes(self) -> Int {
  if @stage is :pending | :accepted { @time.end - @time.start + 60 } else { 0 }
}

// Vera gives seven hours, and rests on March 22. She needs an hour between two jobs.
fn fits_beside(wanted: NewTime, other: Planned) -> Bool {
  is_apart = wanted.date != other.time.date
    or wanted.start >= other.time.end + 60
    or other.time.start >= wanted.end + 60
  wanted.date != march(22)
    and (is_apart or other.minutes() == 0)
    and Planned { time: wanted }.minutes() + other.minutes() <= 7 * 60
}

test "moves and answers, from fresh pages and stale ones, go as the rules say" (steps: Steps)
    with scenarios {
  set_time_limit(5m)
  play(() => {
    (vera, omar) = (van_driver("vera", hours: 7), approved_organizer("omar"))
    vera.client.send(Server.rest.set_date(march(22), true))
    wait_until(1, 10)
    expect asks(omar, vera.van, 20) and asks(omar, vera.van, 21)
    first = omar.send(Server.bookings.requested())
    var model = [20, 21].map(day => Planned { time: to_day(day) }), tries_used = 2
    var cards = copy first

    for step in steps {
      match step {
        :move(job, is_stale, day, from, length) => {
          shown = if is_stale { first[job] } else { cards[job] }
          wanted = to_day(20 + day, 9 + 2 * from, 10 + 2 * from + length)
          is_answered = model[job].minutes() > 0
            and (shown.stage, shown.slot) == (cards[job].stage, cards[job].slot)
            and wanted != model[job].time
            and tries_used < 3
          reply = omar.post_call(moving(shown, wanted))
          expect reply.status() == if is_answered { 200 } else { 400 }
          if is_answered {
            tries_used += 1
            expect reply.body == "{fits_beside(wanted, model[1 - job])}"
            if reply.body == "true" { model[job] = Planned { time: wanted } }
          }
        }
        :act(job, is_stale, action) => {
          shown = if is_stale { first[job] } else { cards[job] }
          next: Stage? = match (model[job].stage, action) {
            _ if (shown.stage, shown.slot) != (cards[job].stage, cards[job].slot) => none
            (:pending, :accept) => :accepted
            (:pending, :decline) => :declined
            (:accepted, :drop) => :dropped
            (:pending | :accepted, :withdraw) => :withdrawn
            else => none
          }

          person = if action is :withdraw { omar } else { vera.client }
          expect person.post_call(acting(shown, action)).status()
            == if next is none { 400 } else { 200 }
          if next is some(stage) { model[job].stage = stage }
        }
        :next_day => {
          wait(24h + 1m)
          tries_used = 0
          for edit job in model {
            job.days_left -= 1
            if job.stage is :pending and job.days_left == 0 { job.stage = :expired }
          }
        }
      }

      listed = omar.send(Server.bookings.requested())
      cards = first.map(card => listed.first_where(it => it.id == card.id) else never)
      expect listed.size == 2
      expect cards.map(
        it => (it.stage, NewTime { date: it.slot.date, start: it.slot.start, end: it.slot.end })
      ) == model.map(it => (it.stage, it.time))
      expect own_diary(vera.client).tally.used() == model.sum(it => it.minutes())
    }
  })
}
