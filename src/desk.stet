// What the coordinator sees of the whole town.
import calls
import fields
import time { YearMonth }
import server/backend { Now, Staff, User }
import ../share/name_order
import ../share/tally { Tally }
import ./access
import ./account
import ./availability
import ./bookings { ContactDetails }
import ./diary { Diary }
import ./spelling
import ./state { State }
import ./town_clock

// One volunteer's month. `group_count` is how many groups their hours have gone to.
pub data Load {
  key id: Text,
  name: Text,
  tally: Tally,
  left: Int,
  group_count: Int,
  last_asked: Moment?,
}

pub Load is fields.Fields

pub data Holder { key id: Text, name: Text }

// A skill, and the people who are listed under it. Those whose allowance is 0 are in
// `without_hours`, and someone who has only used up the month is still one of the `holders`.
pub data Heading { key skill: Text, holders: List<Holder> = [], without_hours: List<Holder> = [] }

// `loads` has those with the fewest hours left first.
pub data Overview { month: YearMonth, loads: List<Load>, headings: List<Heading> }

export query overview(staff: Staff, db: State, now: Now, wanted: YearMonth?) -> Overview {
  user = User.of_staff(staff)
  month = wanted else town_clock.today(now).year_month()
  active = db.volunteers.all().keys().filter(id => availability.is_active(db, id))
  loads = active.map(id => load_of(db, user, id, month))
  Overview {
    month,
    loads: loads.sorted_by(it => (it.left, name_order.sort_key(it.name))),
    headings: headings(db, user),
  }
}

fn load_of(db: State, user: User, id: Str, month: YearMonth) -> Load {
  tally = diary.tally_of(db, user, id, month)
  holding = access.bookings_in(db, user, id, month).filter(booking => booking.held() > 0)
  group_names = Set.of(holding.map(booking => booking.job.group)).keys()
  Load {
    id,
    name: account.name_of(db, id),
    tally,
    left: tally.left(),
    group_count: Set.of(group_names.map(name => spelling.key_of(name))).size,
    last_asked: db.volunteers.get(id)?.last_asked,
  }
}

fn headings(db: State, user: User) -> List<Heading> {
  var by_skill = Map<Text, Heading>()
  for (_, entry) in availability.listed_entries(db) {
    (id, skill) = (entry.volunteer_id, entry.offer.skill)
    edit heading = by_skill.get_or_insert(skill, Heading { skill })
    person = Holder { id, name: account.name_of(db, id) }
    if access.limits(db, user, id).allowance > 0 {
      heading.holders.push(person)
    } else {
      heading.without_hours.push(person)
    }
  }

  by_skill.values().sorted_by(it => name_order.sort_key(it.skill))
}

pub data VolunteerFile { diary: Diary, contact: ContactDetails }

export query volunteer_file(
  staff: Staff,
  db: State,
  now: Now,
  id: Text,
  month: YearMonth?,
) -> VolunteerFile {
  user = User.of_staff(staff)
  if not db.volunteers.has(id) { fail calls.not_found("There's no such volunteer.") }

  contact = access.contact(db, user, id)
  VolunteerFile {
    diary: diary.open(db, user, now, id, month),
    contact: ContactDetails { phone: contact.phone, email: contact.email },
  }
}
