// Compares the server with a model of one appeal's line, which is written from the rules alone.
import server/scenarios { TestClient, wait }
import ../share/headcount { Headcount }
import ./appeals { NewAppeal }
import ./main { play }
import ./rest
import ./shortfalls
import ./helpers/calendar { march }
import ./helpers/readings { asked, counts, open_request, own_diary, short_appeals, tries_left }
import ./helpers/steps { acting, dismissing, does, for_people, requesting }
import ./helpers/towns { Town, town }
import ./helpers/users { Driver, approved_organizer, change_details, set_standing, signed_in }

type Who = Int where 0 <= it <= 4
type Part = not_in | waiting(until: Int, is_cover: Bool) | accepted

data Person {
  name: Text,
  last_asked: Int = 0,
  tries: Int = 0,
  is_resting: Bool = false,
  is_tried: Bool = false,
  has_said_no: Bool = false,
  part: Part = :not_in,
}

fn Person.is_free(self) -> Bool { not @is_resting and @part is :not_in }

fn Person.deadline(self) -> Int {
  if @part is :waiting(until, _) { until } else { 1_000_000 }
}

// `now` is in minutes since March 1 began.
data Model { people: List<Person>, needed: Int = 0, now: Int = 600, is_approved: Bool = true }

fn Model.counts(self) -> [Int; 4] {
  accepted = @people.count(it => it.part is :accepted)
  waiting = @people.count(it => it.part is :waiting(_, _))
  [@needed, accepted, waiting, @needed - accepted - waiting]
}

fn Model.pass_on(edit self) {
  if not @is_approved { return }

  for i in [0, 1, 2, 3, 4].sorted_by(i => (@people[i].last_asked, i)) {
    edit person = @people[i]
    if person.is_tried or person.has_said_no or person.tries == 3 { continue }
    person.is_tried = true
    person.tries += 1
    if person.is_free() {
      person.part = :waiting(@now + 24 * 60, false)
      person.last_asked = @now
      return
    }
  }
}

fn Model.vacate(edit self, who: Int) {
  was_waiting_cover = @people[who].part is :waiting(_, true)
  @people[who].part = :not_in
  if not was_waiting_cover { @pass_on() }
}

fn Model.wait(edit self, minutes: Int) {
  for _ in 0..minutes {
    @now += 1
    if @now % (24 * 60) == 0 {
      for edit person in @people { person.tries = 0 }
    }

    for who in 0..5 {
      if @people[who].deadline() == @now { @vacate(who) }
    }
  }
}

type Upset = rests(Who, Bool) | asked_elsewhere(Who) | tries_used_up(Who)

type Step =
  | upset(Upset)
  | says_yes(Who)
  | says_no(Who)
  | withdrawn(Who)
  | covers(Who)
  | dismissed
  | a_day_passes
  | standing_changes

type Upsets = List<Upset> where it.size <= 5
type Steps = List<Step> where it.size <= 12

data Scene { drivers: List<Driver>, omar: TestClient, pia: TestClient }

fn Scene.upset(self, edit model: Model, upset: Upset) {
  match upset {
    :rests(who, is_resting) => {
      @drivers[who].client.send(Server.rest.set_date(march(30), is_resting))
      model.people[who].is_resting = is_resting
    }
    :asked_elsewhere(who) => if @pia.post_call(requesting(@drivers[who].van, 29)).status() == 200 {
      @pia.send(acting(own_diary(@drivers[who].client).to_answer[0], :withdraw))
      model.people[who].last_asked = model.now
    }
    :tries_used_up(who) => if model.is_approved {
      expect tries_left(@omar, @drivers[who]) == 3 - model.people[who].tries
      model.people[who].tries = 3
    }
  }
}

fn Scene.step(self, edit model: Model, id: Str, step: Step) {
  has_short_place = model.counts()[3] > 0
  match step {
    :upset(upset) => @upset(edit model, upset)
    :says_yes(who) if model.people[who].part is :waiting(_, _) => {
      does(@drivers[who], :accept)
      model.people[who].part = :accepted
    }
    :says_no(who) if model.people[who].part is not :not_in => {
      does(@drivers[who], if model.people[who].part is :accepted { :drop } else { :decline })
      model.people[who].has_said_no = true
      model.vacate(who)
    }
    :withdrawn(who) if model.people[who].part is not :not_in => {
      @omar.send(acting(open_request(@drivers[who]), :withdraw))
      model.people[who].part = :not_in
      model.needed -= 1
    }
    :covers(who) => {
      edit person = model.people[who]
      may_cover =
        has_short_place and model.is_approved and person.is_free() and not person.has_said_no
      reply = signed_in("admin").post_call(Server.shortfalls.ask(id, @drivers[who].van))
      expect reply.status() == if may_cover { 200 } else { 400 }
      if may_cover {
        person.part = :waiting(model.now + 72 * 60, true)
        person.last_asked = model.now
      }
    }
    :dismissed => {
      reply = @omar.post_call(dismissing(id, model.needed))
      expect reply.status() == if has_short_place { 200 } else { 400 }
      if has_short_place { model.needed -= 1 }
    }
    :a_day_passes => pass(edit model, 25 * 60)
    :standing_changes => {
      if model.is_approved {
        change_details(@omar, "Group {model.now}")
      } else {
        set_standing(@omar, :approved)
      }

      model.is_approved = not model.is_approved
    }
    else => {}
  }
}

fn pass(edit model: Model, minutes: Int) {
  wait(1m * minutes)
  model.wait(minutes)
}

test "an appeal asks just those whom the rules say, whatever happens" (
  upsets: Upsets,
  needed: Headcount,
  steps: Steps,
) with scenarios {
  set_time_limit(5m)
  play(() => {
    Town { ana, ben, cy, dee, eve, omar } = town()
    scene = Scene {
      drivers: [ana, ben, cy, dee, eve],
      omar,
      pia: approved_organizer("pia", "Scouts"),
    }

    var model = Model { people: ["ana", "ben", "cy", "dee", "eve"].map(name => Person { name }) }
    for upset in upsets {
      scene.upset(edit model, upset)
      pass(edit model, 1)
    }

    id = omar.send(Server.appeals.make("Van driving", NewAppeal {
      ..for_people(needed),
      date: march(30),
    })).id

    model.needed = needed
    for _ in 0..needed { model.pass_on() }

    for step in steps {
      pass(edit model, 1)
      scene.step(edit model, id, step)
      expect counts(omar) == model.counts()
        and short_appeals().sum(it => it.short) == model.counts()[3]
      expect asked(omar).filter(it => it.ends_with("pending") or it.ends_with("accepted")).sorted()
        == model.people.filter_map(it => match it.part {
          :not_in => none
          :waiting(_, _) => Text("{it.name} pending")
          :accepted => Text("{it.name} accepted")
        })
    }

    set_standing(omar, :approved)
    expect scene.drivers.map(who => 3 - tries_left(omar, who)) == model.people.map(it => it.tries)
  })
}
