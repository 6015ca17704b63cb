// Compares the server with a model of one appeal, which is written from the rules alone, and then
// has several people act at once.
import tasks
import server/scenarios { TestClient, wait }
import ../share/headcount { Headcount }
import ./appeals { NewAppeal }
import ./main { play }
import ./rest
import ./shortfalls
import ./helpers/calendar { march }
import ./helpers/readings { asked, counts, on_desk, open_request, own_diary, tries_left }
import ./helpers/steps { acting, appealing, appeals_for, dismissing, does, for_people, requesting }
import ./helpers/towns { Town, town }
import ./helpers/users {
  Driver, approved_organizer, change_details, set_standing, signed_in, van_driver,
}

type Who = Int where 0 <= it <= 4
type Part = not_in | waiting(until: Int, is_cover: Bool) | accepted

data Person {
  name: Text,
  last_asked: Int = 0,
  tries: Int = 0,
  is_resting: Bool = false,
  is_tried: Bool = false,
  has_said_no: Bool = false,
  part: Part = :not_in,
}

fn Person.is_free(self) -> Bool { not @is_resting and @part is :not_in }

fn Person.deadline(self) -> Int {
  if @part is :waiting(until, _) { until } else { 1_000_000 }
}

// `now` is in minutes since March 1 began.
data Model { people: List<Person>, needed: Int = 0, now: Int = 600, is_approved: Bool = true }

fn Model.counts(self) -> [Int; 4] {
  accepted = @people.count(it => it.part is :accepted)
  waiting = @people.count(it => it.part is :waiting(_, _))
  [@needed, accepted, waiting, @needed - accepted - waiting]
}

fn Model.pass_on(edit self) {
  if not @is_approved { return }

  for i in [0, 1, 2, 3, 4].sorted_by(i => (@people[i].last_asked, i)) {
    edit person = @people[i]
    if person.is_tried or person.has_said_no or person.tries == 3 { continue }
    person.is_tried = true
    person.tries += 1
    if person.is_free() {
      person.part = :waiting(@now + 24 * 60, false)
      person.last_asked = @now
      return
    }
  }
}

fn Model.vacate(edit self, who: Int) {
  was_waiting_cover = @people[who].part is :waiting(_, true)
  @people[who].part = :not_in
  if not was_waiting_cover { @pass_on() }
}

fn Model.wait(edit self, minutes: Int) {
  for _ in 0..minutes {
    @now += 1
    if @now % (24 * 60) == 0 {
      for edit person in @people { person.tries = 0 }
    }

    for who in 0..5 {
      if @people[who].deadline() == @now { @vacate(who) }
    }
  }
}

type Upset = rests(Who, Bool) | asked_elsewhere(Who) | tries_used_up(Who)

type Step =
  | upset(Upset)
  | says_yes(Who)
  | says_no(Who)
  | withdrawn(Who)
  | covers(Who)
  | dismissed
  | a_day_passes
  | standing_changes

type Upsets = List<Upset> where it.size <= 5
type Steps = List<Step> where it.size <= 12

data Scene { drivers: List<Driver>, omar: TestClient, pia: TestClient }

fn Scene.upset(self, edit model: Model, upset: Upset) {
  match upset {
    :rests(who, is_resting) => {
      @drivers[who].client.send(Server.rest.set_date(march(30), is_resting))
      model.people[who].is_resting = is_resting
    }
    :asked_elsewhere(who) => if @pia.post_call(requesting(@drivers[who].van, 29)).status() == 200 {
      @pia.send(acting(own_diary(@drivers[who].client).to_answer[0], :withdraw))
      model.people[who].last_asked = model.now
    }
    :tries_used_up(who) => if model.is_approved {
      expect tries_left(@omar, @drivers[who]) == 3 - model.people[who].tries
      model.people[who].tries = 3
    }
  }
}

fn Scene.step(self, edit model: Model, id: Str, step: Step) {
  has_short_place = model.counts()[3] > 0
  match step {
    :upset(upset) => @upset(edit model, upset)
    :says_yes(who) if model.people[who].part is :waiting(_, _) => {
      does(@drivers[who], :accept)
      model.people[who].part = :accepted
    }
    :says_no(who) if model.people[who].part is not :not_in => {
      does(@drivers[who], if model.people[who].part is :accepted { :drop } else { :decline })
      model.people[who].has_said_no = true
      model.vacate(who)
    }
    :withdrawn(who) if model.people[who].part is not :not_in => {
      @omar.send(acting(open_request(@drivers[who]), :withdraw))
      model.people[who].part = :not_in
      model.needed -= 1
    }
    :covers(who) => {
      edit person = model.people[who]
      may_cover =
        has_short_place and model.is_approved and person.is_free() and not person.has_said_no
      reply = signed_in("admin").post_call(Server.shortfalls.ask(id, @drivers[who].van))
      expect reply.status() == if may_cover { 200 } else { 400 }
      if may_cover {
        person.part = :waiting(model.now + 72 * 60, true)
        person.last_asked = model.now
      }
    }
    :dismissed => {
      reply = @omar.post_call(dismissing(id, model.needed))
      expect reply.status() == if has_short_place { 200 } else { 400 }
      if has_short_place { model.needed -= 1 }
    }
    :a_day_passes => pass(edit model, 25 * 60)
    :standing_changes => {
      if model.is_approved {
        change_details(@omar, "Group {model.now}")
      } else {
        set_standing(@omar, :approved)
      }

      model.is_approved = not model.is_approved
    }
    else => {}
  }
}

fn pass(edit model: Model, minutes: Int) {
  wait(1m * minutes)
  model.wait(minutes)
}

test "an appeal asks just those whom the rules say, whatever happens" (
  upsets: Upsets,
  needed: Headcount,
  steps: Steps,
) with scenarios {
  set_time_limit(5m)
  play(() => {
    Town { ana, ben, cy, dee, eve, omar } = town()
    scene = Scene {
      drivers: [ana, ben, cy, dee, eve],
      omar,
      pia: approved_organizer("pia", "Scouts"),
    }

    var model = Model { people: ["ana", "ben", "cy", "dee", "eve"].map(name => Person { name }) }
    for upset in upsets {
      scene.upset(edit model, upset)
      pass(edit model, 1)
    }

    id = omar.send(Server.appeals.make("Van driving", NewAppeal {
      ..for_people(needed),
      date: march(30),
    })).id

    model.needed = needed
    for _ in 0..needed { model.pass_on() }

    for step in steps {
      pass(edit model, 1)
      scene.step(edit model, id, step)
      expect counts(omar) == model.counts() and on_desk().sum(it => it.short) == model.counts()[3]
      expect asked(omar).filter(it => it.ends_with("pending") or it.ends_with("accepted")).sorted()
        == model.people.filter_map(it => match it.part {
          :not_in => none
          :waiting(_, _) => Text("{it.name} pending")
          :accepted => Text("{it.name} accepted")
        })
    }

    set_standing(omar, :approved)
    expect scene.drivers.map(who => 3 - tries_left(omar, who)) == model.people.map(it => it.tries)
  })
}

test "answers, an expiry, cover and a dismissal arrive at once, and no place is filled twice"
    with scenarios {
  set_time_limit(5m)
  play(() => {
    (omar, admin) = (approved_organizer("omar"), signed_in("admin"))
    (ana, ben, _) = (van_driver("ana"), van_driver("ben"), van_driver("cy"))
    deadline = Clock.now() + 24h
    id = appeals_for(omar, 4)
    spare = ["dee", "eve", "flo", "gus", "hal"].map(name => van_driver(name))
    calls = [
      (ana.client, acting(open_request(ana), :accept)),
      (ben.client, acting(open_request(ben), :decline)),
      (admin, Server.shortfalls.ask(id, spare[3].van)),
      (admin, Server.shortfalls.ask(id, spare[4].van)),
      (omar, dismissing(id, 4)),
    ]

    wait(deadline - Clock.now() + each(-5ms, 0ms, 5ms))
    worked = simulate(only: [], () => {
      tasks.map_index(5, i => calls[i].0.post_call(calls[i].1).status() == 200)
    })

    wait(5s)

    // Just one of the last three gets the short place, and each that's vacated is filled once.
    (needed, accepted) = (4 - Int(worked[4]), Int(worked[0]))
    expect worked[2..].count(it => it) == 1
    expect counts(omar) == [needed, accepted, needed - accepted, 0]
    expect asked(omar).size == needed + 3 - accepted
  })
}

test "three groups appeal at once, and nobody is asked by two of them" with scenarios {
  set_time_limit(5m)
  play(() => {
    groups = [town().omar, approved_organizer("pia"), approved_organizer("quin")]
    made = simulate(only: [], () => tasks.map_index(3, i => groups[i].send(appealing(2))))
    expect made.map(it => it.short).sorted() == [0, 0, 1]
    expect groups.flat_map(group => asked(group)).sorted()
      == ["ana pending", "ben pending", "cy pending", "dee pending", "eve pending"]
  })
}

test "a place passes on once, even if the server crashes or its disk fails" with scenarios {
  set_time_limit(5m)
  play(() => {
    Town { ana, omar, .. } = town()
    _ = appeals_for(omar, 1)
    same_call = ana.client.with_header("idempotency-key", "first-answer")
    decline = acting(open_request(ana), :decline)
    _ = simulate(() => same_call.post_call(decline))
    same_call.send(decline)
    expect asked(omar) == ["ana declined", "ben pending"] and counts(omar) == [1, 0, 1, 0]
  })
}
