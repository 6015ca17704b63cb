// A request doesn't say which job it belongs to, so this guesses which cancellation it covers.
// README.md gives the limits of the guess. Nothing here changes the store.
import ../share/slot { Slot }
import ./booking { Booking }
import ./cancellation { Cancellation }
import ./cover_search { all_unfilled, waiting_for }
import ./openings { Opening }
import ./sample
import ./spelling
import ./state { State }

// A job may be moved a little to suit its replacement, but has to keep half of its time.
fn stands_in_for(opening: Opening, canceled: Booking) -> Bool {
  opening.job.organizer_id == canceled.job.organizer_id
    and spelling.are_same(opening.job.skill, canceled.job.skill)
    and opening.is_made_up == sample.is_made_up(canceled.volunteer_id)
    and opening.slot.overlap(canceled.slot) * 2 >= canceled.slot.end - canceled.slot.start
}

fn minutes_apart(a: Slot, b: Slot) -> Int { (a.start - b.start).abs() + (a.end - b.end).abs() }

// The id of the cancellation that an organizer's new request covers. If there are several, it's the
// one whose times are nearest, and then one for which nobody has been asked.
pub fn filled_by_request(db: State, request: Booking, now: Moment) -> Text? {
  opening = openings.of_booking(request)
  fillable = all_unfilled(db, now).filter(((_, canceled)) => stands_in_for(opening, canceled))
  (nearest, _) = try fillable.min_by(((id, canceled)) => {
    (minutes_apart(request.slot, canceled.slot), waiting_for(db, id) is not none)
  })

  nearest
}

// The ids of the cancellations that a new appeal takes over: one for each of its places at most,
// the nearest in time first, and none for which an answer is awaited.
pub fn filled_by_appeal(db: State, opening: Opening, places: Int, now: Moment) -> List<Text> {
  fillable = all_unfilled(db, now)
    .filter(((id, canceled)) => stands_in_for(opening, canceled) and waiting_for(db, id) is none)
  nearest = fillable.sorted_by(((_, canceled)) => minutes_apart(opening.slot, canceled.slot))
  nearest[..min(places, nearest.size)].map(it => it.0)
}

// The replacements that go to a job which has just been canceled. If that job was itself cover, the
// others who were asked for the same place all stay with it. Otherwise it gets one spare at most.
pub fn spares_for(db: State, id: Str, canceled: Booking) -> List<(Text, Booking)> {
  if cover_search.covered_by(db, id) is some((_, own)) {
    others = able_to_cover(open_replacements(db, own), canceled)
    if not others.is_empty() { return others }
  }

  if best_spare(db, canceled) is some(spare) { [spare] } else { [] }
}

fn best_spare(db: State, canceled: Booking) -> (Text, Booking)? {
  with_several = db.cancellations.all().values().filter(it => it.requests.size > 1)
  spares = with_several.flat_map(cancellation => {
    // `min_by` gives a tie to whoever comes first. So the latest go first here, and the
    // cancellation keeps the one who was asked for it earliest.
    latest_first = open_replacements(db, cancellation).reversed()
    if latest_first.size > 1 { able_to_cover(latest_first, canceled) } else { [] }
  })

  // One who has been moved is the last resort, since their own cancellation should stay covered.
  // Then it's the nearest in time, and then one who has yet to answer.
  spares.min_by(((_, it)) => {
    (it.moved_from is not none, minutes_apart(it.slot, canceled.slot), it.status is :accepted)
  })
}

fn open_replacements(db: State, cancellation: Cancellation) -> List<(Text, Booking)> {
  cover_search.replacements(db, cancellation).filter(((_, it)) => it.status.is_open())
}

fn able_to_cover(asked: [(Text, Booking)], canceled: Booking) -> List<(Text, Booking)> {
  asked.filter(((_, it)) => stands_in_for(openings.of_booking(it), canceled))
}
