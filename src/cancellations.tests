import tasks
import test_tabs { css }
import server/scenarios { TestClient, kill, start }
import ./appeals { NewAppeal }
import ./bookings
import ./cover { CancellationCard }
import ./directory
import ./main { play }
import ./moves { NewTime }
import ./organizer { GroupName }
import ./sample
import ./helpers/calendar { march }
import ./helpers/readings { asked, on_desk, open_request, own_diary, to_cover }
import ./helpers/steps {
  acting, appeals_for, asks, books, coordinator_asks, does, for_people, moving, to_day,
}
import ./helpers/towns { Town, after_accepting, after_asking_for_cover, let_down, town }
import ./helpers/users {
  Driver, approved_organizer, change_details, offers, set_disabled, set_standing, signed_in,
  van_driver,
}

// This leaves out the sample town's.
fn omars_cancellations() -> List<CancellationCard> {
  to_cover().filter(it => it.group == "Food Bank")
}

fn span_of(cancellation: CancellationCard) -> (Int, Int) {
  (cancellation.slot.start / 60, cancellation.slot.end / 60)
}

// Loads the sample town, and returns the entry of a driver there who is free on March 9.
fn made_up_van() -> Text {
  admin = signed_in("admin")
  admin.send(Server.sample.load())
  listings = admin.send(Server.directory.search(march(9))).listings
  listings.first_where(it => it.name == "Dale Kowalski" and it.skill == "Van driving")?.id
    else never
}

test "an evening's job isn't cover for the whole day's that it overlaps" with scenarios {
  play(() => {
    (omar, abe) = (let_down([(9, 17)]), van_driver("abe"))
    books(omar, abe, 9, from: 16, to: 19)
    expect omars_cancellations().map(span_of) == [(9, 17)]
  })
}

test "a replacement covers its own job, and not another that overlaps it" with scenarios {
  play(() => {
    (omar, abe) = (let_down([(9, 11), (10, 16)]), van_driver("abe"))
    books(omar, abe, 9, from: 10, to: 16)
    expect omars_cancellations().map(span_of) == [(9, 11)]
  })
}

test "two jobs at the same time each need a replacement" with scenarios {
  play(() => {
    omar = let_down([(9, 11), (9, 11)])
    expect asks(omar, van_driver("abe").van, 9) and asks(omar, van_driver("zoe").van, 9)
    expect omars_cancellations().filter_map(it => it.waiting_for) == ["abe", "zoe"]
  })
}

test "asking a made-up driver isn't cover for a real one" with scenarios {
  play(() => {
    expect asks(let_down(), made_up_van(), 9)
    expect omars_cancellations()[0].waiting_for is none
  })
}

test "the organizer's replacement counts though the coordinator has asked someone too"
    with scenarios {
  play(() => {
    omar = let_down()
    (abe, zoe) = (van_driver("abe"), van_driver("zoe", travel: 15))
    coordinator_asks(abe)
    books(omar, zoe, 9)
    does(abe, :decline)
    expect to_cover().is_empty()
  })
}

test "a job still needs cover while its organizer waits to have a new name approved"
    with scenarios {
  play(() => {
    (omar, admin) = (let_down(), signed_in("admin"))
    change_details(omar, "The Food Bank")
    expect to_cover().size == 1

    ask_abe = Server.cover.ask(to_cover()[0].id, van_driver("abe").van)
    expect admin.send(ask_abe) fails e and e.message.contains("Approve them first")
    set_standing(omar, :approved)
    admin.send(ask_abe)
  })
}

test "a suspension ends the search for cover, and a new approval doesn't restart it"
    with scenarios {
  play(() => {
    omar = let_down()
    set_standing(omar, :refused)
    set_standing(omar, :approved)
    expect to_cover().is_empty()
  })
}

test "removing the sample town leaves no job that only its people could cover" with scenarios {
  play(() => {
    (omar, admin) = (let_down(), signed_in("admin"))
    expect asks(omar, made_up_van(), 10)
    admin.send(acting(omar.send(Server.bookings.requested())[1], :accept))
    admin.send(Server.sample.remove())
    expect to_cover().map(it => it.canceled_by) == ["vera"]
  })
}

test "case 8: an appeal takes over a cancellation, and the desk lists the job once" with scenarios {
  play(() => {
    Town { ana, ben, cy, dee, eve, omar } = town()
    books(omar, ana, 13)
    does(ana, :drop)
    expect to_cover().size == 1

    _ = appeals_for(omar, 1)
    expect asked(omar) == ["ana dropped", "ben pending"] and to_cover().is_empty()
    for who in [ben, cy, dee, eve] { does(who, :decline) }
    expect own_diary(ana.client).to_answer.is_empty()
    expect to_cover().is_empty() and on_desk().map(it => it.short) == [1]
  })
}

const on_march_9 = NewAppeal { ..for_people(2), date: march(9) }

test "an appeal takes over one cancellation for each place, the nearest first, and for good"
    with scenarios {
  play(() => {
    omar = let_down([(8, 12), (10, 16), (9, 12), (9, 11)])
    _ = (van_driver("abe"), van_driver("zoe"))
    (needed, left): (Int, List<(Int, Int)>) =
      each((1, [(8, 12), (9, 12), (10, 16)]), (2, [(8, 12), (10, 16)]), (6, [(10, 16)]))
    made = omar.send(Server.appeals.make("Van driving", NewAppeal { ..on_march_9, needed }))
    expect omars_cancellations().map(span_of).sorted() == left
    expect omars_cancellations().all(it => it.waiting_for is none)

    omar.send(Server.appeals.cancel(made.id))
    expect omars_cancellations().map(span_of).sorted() == left
  })
}

test "an appeal leaves a cancellation that awaits an answer, or is another group's or skill's"
    with scenarios {
  play(() => {
    (omar, abe) = (let_down(), van_driver("abe"))
    _ = offers(abe.client, "First aid")
    _ = omar.send(Server.appeals.make("First aid", on_march_9))
    does(abe, :decline)
    _ = approved_organizer("pia").send(Server.appeals.make("Van driving", on_march_9))
    expect to_cover().size == 1

    coordinator_asks(van_driver("zoe"))
    _ = omar.send(Server.appeals.make("Van driving", on_march_9))
    expect to_cover().map(it => it.waiting_for) == [some("zoe")]
  })
}

// Each cancellation on the desk, as in "waiting for cy" or "offers dee, eve".
fn desk() -> List<Text> {
  to_cover().map(job => {
    if job.waiting_for is some(name) { return Text("waiting for {name}") }
    Text("offers {job.candidates.map(it => it.name).join(", ")}")
  })
}

fn uncovered_count(organizer: TestClient) -> Int {
  organizer.send(Server.bookings.requested()).count(it => it.needs_cover)
}

// Ana accepts and cancels. The coordinator asks Cy to cover, and Omar asks Ben, who accepts.
fn with_two_replacements() -> Town {
  people = after_accepting()
  does(people.ana, :drop)
  coordinator_asks(people.cy)
  books(people.omar, people.ben, 13)
  people
}

// Ana and Ben both accept, and then Ana cancels and the coordinator asks Cy.
fn with_one_of_two_replaced() -> Town {
  people = after_accepting()
  books(people.omar, people.ben, 13)
  does(people.ana, :drop)
  coordinator_asks(people.cy)
  people
}

test "when one of two replacements cancels, the desk waits for the other"
    with scenarios, test_tabs {
  play(() => {
    Town { ben, cy, dee, omar, .. } = with_two_replacements()
    does(ben, :drop)
    expect signed_in("admin").open_tab("/desk").texts(css("#cover .status"))
      == ["Waiting for cy to answer"]
    expect coordinator_asks(dee) fails e and e.message.contains("already been asked")

    if each(true, false) {
      does(cy, :accept)
      expect desk().is_empty() and uncovered_count(omar) == 0
    } else {
      does(cy, :decline)
      expect desk() == ["offers dee, eve"] and uncovered_count(omar) == 1
    }
  })
}

test "when one of two who accepted cancels, the job is covered until the other does too"
    with scenarios {
  play(() => {
    Town { ben, cy, omar, .. } = with_two_replacements()
    does(cy, :accept)
    does(ben, :drop)
    expect desk().is_empty() and uncovered_count(omar) == 0
    does(cy, :drop)
    expect desk() == ["offers dee, eve"]
  })
}

test "a spare replacement covers for the job's other driver" with scenarios {
  play(() => {
    Town { ben, cy, dee, omar, .. } = with_one_of_two_replaced()
    expect asks(omar, dee.van, 13)
    does(ben, :drop)
    expect desk().sorted() == ["waiting for cy", "waiting for dee"]

    does(cy, :accept)
    if each(true, false) {
      does(dee, :accept)
      expect desk().is_empty()
    } else {
      does(dee, :decline)
      expect desk() == ["offers eve"]
    }
  })
}

test "a cancellation's only replacement doesn't cover for the other driver too" with scenarios {
  play(() => {
    Town { ben, cy, .. } = with_one_of_two_replaced()
    does(cy, :accept)
    does(ben, :drop)
    expect desk() == ["offers dee, eve"]
  })
}

test "a spare replacement covers just if their request would as a new one" with scenarios {
  play(() => {
    Town { eve, omar, .. } = with_two_replacements()
    (asker, heading, day, from, is_covered) = each(
      ("omar", "Van driving", 13, 10, true),
      ("omar", "Van driving", 13, 11, false),
      ("omar", "Van driving", 20, 9, false),
      ("omar", "First aid", 13, 9, false),
      ("pia", "Van driving", 13, 9, false),
    )
    organizer = if asker == "omar" { omar } else { approved_organizer(asker) }
    entry_id = if heading == "First aid" { offers(eve.client, "First aid") } else { eve.van }
    expect asks(organizer, entry_id, day, from, to: from + 2, heading: heading)
    does(eve, :accept)
    does(eve, :drop)
    expect to_cover().map(it => it.waiting_for) == [if is_covered { some("cy") } else { none }]
  })
}

test "three replacements cover one place, however many of them drop out" with scenarios {
  play(() => {
    Town { ben, cy, dee, omar, .. } = after_asking_for_cover()
    expect asks(omar, cy.van, 13) and asks(omar, dee.van, 13)
    does(ben, :accept)
    does(ben, :drop)
    expect desk() == ["waiting for cy"]
    does(cy, :decline)
    expect desk() == ["waiting for dee"]
    does(dee, :decline)
    expect desk() == ["offers eve"]
  })
}

test "a spare whose move is unanswered has to accept before the cancellation is covered"
    with scenarios {
  play(() => {
    Town { ben, cy, omar, .. } = with_two_replacements()
    does(cy, :accept)
    expect omar.send(moving(open_request(cy), to_day(13, from: 10, to: 12)))
    does(ben, :drop)
    expect desk() == ["waiting for cy"]
    expect omar.send(moving(open_request(cy), to_day(20))) fails e
      and e.message.contains("only once it's accepted")

    is_accepted = each(true, false)
    if is_accepted {
      does(cy, :accept)
      expect omar.send(moving(open_request(cy), to_day(20))) and desk().is_empty()
    }

    does(cy, :decline)
    expect desk() == if is_accepted { [] } else { ["offers dee, eve"] }
  })
}

// Each cancellation on the desk, as in "ana's: waiting for cy".
fn desk_by_canceler() -> List<Text> {
  lines = desk()
  List.filled_by(lines.size, i => Text("{to_cover()[i].canceled_by}'s: {lines[i]}"))
}

test "of two spares, the one who is nearest in time covers the next cancellation" with scenarios {
  play(() => {
    Town { ana, ben, cy, dee, omar, .. } = after_accepting()
    books(omar, ben, 13, from: 10, to: 12)
    does(ana, :drop)
    expect asks(omar, dee.van, 13, from: 10, to: 12) and asks(omar, cy.van, 13)
    does(ben, :drop)
    expect desk_by_canceler() == ["ana's: waiting for cy", "ben's: waiting for dee"]
  })
}

test "of two spares who are as near, one who has yet to answer goes, and else the later asked"
    with scenarios {
  play(() => {
    Town { ben, dee, omar, .. } = with_one_of_two_replaced()
    expect asks(omar, dee.van, 13)
    is_accepted = each(true, false)
    if is_accepted {
      does(dee, :accept)
      expect desk().is_empty()
    }

    does(ben, :drop)
    expect desk_by_canceler()
      == if is_accepted {
        ["ben's: waiting for cy"]
      } else {
        ["ana's: waiting for cy", "ben's: waiting for dee"]
      }
  })
}

test "withdrawing cover that was accepted goes back to waiting for the other who was asked"
    with scenarios {
  play(() => {
    Town { ben, cy, omar, .. } = with_two_replacements()
    expect desk().is_empty()
    omar.send(acting(open_request(ben), :withdraw))
    expect desk() == ["waiting for cy"]
    does(cy, :decline)
    expect desk() == ["offers dee, eve, ben"]
  })
}

test "withdrawing cover that was accepted and then moved leaves the search ended" with scenarios {
  play(() => {
    Town { ben, cy, omar, .. } = with_two_replacements()
    expect omar.send(moving(open_request(ben), to_day(20)))
    omar.send(acting(open_request(ben), :withdraw))
    expect desk().is_empty()
    does(cy, :decline)
    expect desk().is_empty()
  })
}

test "a spare covers for someone who is disabled, and outlasts a restart" with scenarios {
  play(() => {
    _ = with_two_replacements()
    set_disabled("ben", true)
    kill()
    start([])
    expect desk() == ["waiting for cy"]
  })
}

test "two volunteers cancel at once, and the one spare covers just one of them" with scenarios {
  play(() => {
    Town { ana, ben, cy, dee, eve, omar } = after_accepting()
    for who in [ben, eve] { books(omar, who, 13) }

    does(ana, :drop)
    expect asks(omar, cy.van, 13) and asks(omar, dee.van, 13)
    leavers = [ben, eve]
    simulate(only: [], () => _ = tasks.map_index(2, i => does(leavers[i], :drop)))
    expect desk().sorted() == ["offers ", "waiting for cy", "waiting for dee"]
  })
}

type Which = Int where 0 <= it <= 2
type Answer = accept | decline | withdraw | accept_and_move(then_declines: Bool)
type OtherWork = other_day | other_skill | other_group | barely_overlapping | made_up
type Upheaval = renamed | approved | suspended | disabled_for_a_while | sample_removed

type Step =
  | organizer_asks(job: Which)
  | coordinator_asks(job: Which)
  | answer(request: Which, Answer)
  | unrelated(OtherWork)
  | upheaval(Upheaval)

type Steps = List<Step> where it.size <= 14

data Asked { job: Which, client: TestClient }

fn ask_for(work: OtherWork, omar: TestClient) {
  Driver { client, van } = van_driver(work.name)
  expect match work {
    :other_day => asks(omar, van, 10)
    :other_skill => asks(omar, offers(client, "First aid"), 9, heading: "First aid")
    :other_group => asks(approved_organizer("pia", "Scouts"), van, 9)
    :barely_overlapping => asks(omar, van, 9, from: 15, to: 19)
    :made_up => asks(omar, made_up_van(), 9)
  }
}

fn go_through(event: Upheaval, edit omar: TestClient, new_name: GroupName) {
  match event {
    :renamed => change_details(omar, new_name)
    :approved => set_standing(omar, :approved)
    :suspended => set_standing(omar, :refused)
    :sample_removed => signed_in("admin").send(Server.sample.remove())
    :disabled_for_a_while => {
      for is_disabled in [true, false] { set_disabled("omar", is_disabled) }
      omar = signed_in("omar")
    }
  }
}

// The model never matches requests to jobs by their times, since it knows what each was meant for.
test "the desk lists just the jobs that still need someone, whoever asks" (steps: Steps)
    with scenarios {
  set_time_limit(5m)
  play(() => {
    spans = [(8, 17), (9, 11), (10, 16)]
    var omar = let_down(spans), is_approved = true
    var needed: List<Int> = [0, 1, 2], waiting = List<Asked>(), other_work = Set<OtherWork>()
    for number, step in steps {
      match step {
        :organizer_asks(job) if is_approved and needed.has(job) => {
          Driver { client, van } = van_driver("driver{number}")
          expect asks(omar, van, 9, spans[job].0, spans[job].1)
          waiting.push(Asked { job, client })
        }
        :coordinator_asks(job)
            if is_approved and needed.has(job) and waiting.all(it => it.job != job) => {
          Driver { client, van } = van_driver("driver{number}")
          id = omars_cancellations().first_where(it => span_of(it) == spans[job])?.id else never
          signed_in("admin").send(Server.cover.ask(id, van))
          waiting.push(Asked { job, client })
        }
        :answer(request, answer) if not waiting.is_empty() => {
          Asked { job, client } = waiting.remove(request % waiting.size)
          card = own_diary(client).to_answer[0]
          match answer {
            :accept => client.send(acting(card, :accept))
            :decline => client.send(acting(card, :decline))
            :withdraw => omar.send(acting(card, :withdraw))
            :accept_and_move(then_declines) => {
              client.send(acting(card, :accept))
              move = moving(own_diary(client).in_month[0], to_day(20))
              expect (omar.post_call(move).body == "true") == is_approved
              if then_declines and is_approved {
                client.send(acting(own_diary(client).to_answer[0], :decline))
              }
            }
          }

          if answer is :accept | :accept_and_move(_)
              or (answer is :withdraw and waiting.all(it => it.job != job)) {
            needed.retain(it => it != job)
          }
        }
        :unrelated(work) if is_approved => if other_work.add(work) { ask_for(work, omar) }
        :upheaval(event) => {
          go_through(event, edit omar, "Food Bank {number}")
          if event is not :sample_removed { is_approved = event is :approved }
          if event is :suspended | :disabled_for_a_while {
            needed.clear()
            waiting.clear()
          }
        }
        else => {}
      }

      expect omars_cancellations().map(it => (span_of(it), it.waiting_for is not none))
        == needed.map(job => (spans[job], waiting.any(it => it.job == job)))
    }
  })
}

type DriverCount = Int where 1 <= it <= 3
type Nth = Int where 0 <= it <= 5
type Response = waits | accepts | accepts_a_later_start | declines

// Omar and the desk ask people, those who are waiting reply, and then someone who has accepted
// cancels.
data Round { desk_asks: Bool, omar_asks: Which, replies: [Response; 4], canceler: Nth }

type Rounds = List<Round> where it.size <= 4

// The cancellations on the desk for which nobody has been asked.
fn vacant() -> List<CancellationCard> { to_cover().filter(it => it.waiting_for is none) }

fn asked_by(omar: TestClient, name: Str) -> Driver {
  who = van_driver(name)
  expect asks(omar, who.van, 13)
  who
}

// This counts heads, and never works out who stands in for whom.
test "a cancellation leaves a place vacant just if nobody is spare, and nobody fills two" (
  needed: DriverCount,
  rounds: Rounds,
) with scenarios {
  set_time_limit(5m)
  play(() => {
    omar = approved_organizer("omar")
    var booked = List.filled_by(needed, i => asked_by(omar, "first{i}")), waiting = List<Driver>()
    for who in booked { does(who, :accept) }
    does(booked.remove(0), :drop)

    for number, round in rounds {
      if round.desk_asks and vacant().first() is some(job) {
        who = van_driver("desk{number}")
        signed_in("admin").send(Server.cover.ask(job.id, who.van))
        waiting.push(who)
      }

      if not to_cover().is_empty() {
        for i in 0..round.omar_asks { waiting.push(asked_by(omar, "omar{number}-{i}")) }
      }

      for i, who in replace(edit waiting, []) {
        reply = round.replies[i % 4]
        match reply {
          :waits => waiting.push(who)
          :declines => does(who, :decline)
          :accepts | :accepts_a_later_start => {
            does(who, :accept)
            if reply is :accepts_a_later_start {
              job = open_request(who)
              expect omar.send(moving(job, NewTime { ..to_day(13), start: job.slot.start + 15 }))
              does(who, :accept)
            }

            booked.push(who)
          }
        }
      }

      if not booked.is_empty() {
        vacancies = vacant().size
        spare = booked.size + waiting.size - (needed - vacancies)
        does(booked.remove(round.canceler % booked.size), :drop)
        expect vacant().size == vacancies + (if spare > 0 { 0 } else { 1 })
      }

      // The desk never hides a place that nobody has accepted, or lists more than there are.
      awaited = to_cover().filter_map(it => it.waiting_for)
      expect needed - booked.size <= to_cover().size <= needed
      expect Set.of(awaited).size == awaited.size <= waiting.size
    }
  })
}
