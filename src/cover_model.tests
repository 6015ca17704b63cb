// Compares the desk with two models of which jobs need cover. Neither guesses as the server does.
import server/scenarios { TestClient }
import ./cover { CancellationCard }
import ./main { play }
import ./moves { NewTime }
import ./organizer { GroupName }
import ./sample
import ./helpers/readings { omars_cancellations, open_request, own_diary, span_of, to_cover }
import ./helpers/steps { acting, asks, coordinator_asks, does, moving, to_day }
import ./helpers/towns { let_down, made_up_van }
import ./helpers/users {
  Driver, approved_organizer, change_details, offers, set_disabled, set_standing, signed_in,
  van_driver,
}

type Which = Int where 0 <= it <= 2
type Answer = accept | decline | withdraw | accept_and_move(then_declines: Bool)
type OtherWork = other_day | other_skill | other_group | barely_overlapping | made_up
type Upheaval = renamed | approved | suspended | disabled_for_a_while | sample_removed

type Step =
  | organizer_asks(job: Which)
  | coordinator_asks(job: Which)
  | answer(request: Which, Answer)
  | unrelated(OtherWork)
  | upheaval(Upheaval)

type Steps = List<Step> where it.size <= 14

data Asked { job: Which, client: TestClient }

fn ask_for(work: OtherWork, omar: TestClient) {
  Driver { client, van } = van_driver(work.name)
  expect match work {
    :other_day => asks(omar, van, 10)
    :other_skill => asks(omar, offers(client, "First aid"), 9, heading: "First aid")
    :other_group => asks(approved_organizer("pia", "Scouts"), van, 9)
    :barely_overlapping => asks(omar, van, 9, from: 15, to: 19)
    :made_up => asks(omar, made_up_van(), 9)
  }
}

fn go_through(event: Upheaval, edit omar: TestClient, new_name: GroupName) {
  match event {
    :renamed => change_details(omar, new_name)
    :approved => set_standing(omar, :approved)
    :suspended => set_standing(omar, :refused)
    :sample_removed => signed_in("admin").send(Server.sample.remove())
    :disabled_for_a_while => {
      for is_disabled in [true, false] { set_disabled("omar", is_disabled) }
      omar = signed_in("omar")
    }
  }
}

// The model never matches requests to jobs by their times, since it knows what each was meant for.
test "the desk lists just the jobs that still need someone, whoever asks" (steps: Steps)
    with scenarios {
  set_time_limit(5m)
  play(() => {
    spans = [(8, 17), (9, 11), (10, 16)]
    var omar = let_down(spans), is_approved = true
    var needed: List<Int> = [0, 1, 2], waiting = List<Asked>(), other_work = Set<OtherWork>()
    for number, step in steps {
      match step {
        :organizer_asks(job) if is_approved and needed.has(job) => {
          Driver { client, van } = van_driver("driver{number}")
          expect asks(omar, van, 9, spans[job].0, spans[job].1)
          waiting.push(Asked { job, client })
        }
        :coordinator_asks(job)
            if is_approved and needed.has(job) and waiting.all(it => it.job != job) => {
          Driver { client, van } = van_driver("driver{number}")
          id = omars_cancellations().first_where(it => span_of(it) == spans[job])?.id else never
          signed_in("admin").send(Server.cover.ask(id, van))
          waiting.push(Asked { job, client })
        }
        :answer(request, answer) if not waiting.is_empty() => {
          Asked { job, client } = waiting.remove(request % waiting.size)
          card = own_diary(client).to_answer[0]
          match answer {
            :accept => client.send(acting(card, :accept))
            :decline => client.send(acting(card, :decline))
            :withdraw => omar.send(acting(card, :withdraw))
            :accept_and_move(then_declines) => {
              client.send(acting(card, :accept))
              move = moving(own_diary(client).in_month[0], to_day(20))
              expect (omar.post_call(move).body == "true") == is_approved
              if then_declines and is_approved {
                client.send(acting(own_diary(client).to_answer[0], :decline))
              }
            }
          }

          if answer is :accept | :accept_and_move(_)
              or (answer is :withdraw and waiting.all(it => it.job != job)) {
            needed.retain(it => it != job)
          }
        }
        :unrelated(work) if is_approved => if other_work.add(work) { ask_for(work, omar) }
        :upheaval(event) => {
          go_through(event, edit omar, "Food Bank {number}")
          if event is not :sample_removed { is_approved = event is :approved }
          if event is :suspended | :disabled_for_a_while {
            needed.clear()
            waiting.clear()
          }
        }
        else => {}
      }

      expect omars_cancellations().map(it => (span_of(it), it.waiting_for is not none))
        == needed.map(job => (spans[job], waiting.any(it => it.job == job)))
    }
  })
}

type DriverCount = Int where 1 <= it <= 3
type Nth = Int where 0 <= it <= 5
type Response = waits | accepts | accepts_a_later_start | declines

// Omar and the desk ask people, those who are waiting reply, and then someone who has accepted
// cancels.
data Round { desk_asks: Bool, omar_asks: Which, replies: [Response; 4], canceler: Nth }

type Rounds = List<Round> where it.size <= 4

// The cancellations on the desk for which nobody has been asked.
fn vacant() -> List<CancellationCard> { to_cover().filter(it => it.waiting_for is none) }

fn asked_by(omar: TestClient, name: Str) -> Driver {
  who = van_driver(name)
  expect asks(omar, who.van, 13)
  who
}

// This counts heads, and never works out who stands in for whom.
test "a cancellation leaves a place vacant just if nobody is spare, and nobody fills two" (
  needed: DriverCount,
  rounds: Rounds,
) with scenarios {
  set_time_limit(5m)
  play(() => {
    omar = approved_organizer("omar")
    var booked = List.filled_by(needed, i => asked_by(omar, "first{i}")), waiting = List<Driver>()
    for who in booked { does(who, :accept) }
    does(booked.remove(0), :drop)

    for number, round in rounds {
      if round.desk_asks and vacant().first() is some(job) {
        who = van_driver("desk{number}")
        signed_in("admin").send(Server.cover.ask(job.id, who.van))
        waiting.push(who)
      }

      if not to_cover().is_empty() {
        for i in 0..round.omar_asks { waiting.push(asked_by(omar, "omar{number}-{i}")) }
      }

      for i, who in replace(edit waiting, []) {
        reply = round.replies[i % 4]
        match reply {
          :waits => waiting.push(who)
          :declines => does(who, :decline)
          :accepts | :accepts_a_later_start => {
            does(who, :accept)
            if reply is :accepts_a_later_start {
              job = open_request(who)
              expect omar.send(moving(job, NewTime { ..to_day(13), start: job.slot.start + 15 }))
              does(who, :accept)
            }

            booked.push(who)
          }
        }
      }

      if not booked.is_empty() {
        vacancies = vacant().size
        spare = booked.size + waiting.size - (needed - vacancies)
        does(booked.remove(round.canceler % booked.size), :drop)
        expect vacant().size == vacancies + (if spare > 0 { 0 } else { 1 })
      }

      // The desk never hides a place that nobody has accepted, or lists more than there are.
      awaited = to_cover().filter_map(it => it.waiting_for)
      expect needed - booked.size <= to_cover().size <= needed
      expect Set.of(awaited).size == awaited.size <= waiting.size
    }
  })
}
