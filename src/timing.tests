import ./helpers/calendar { march }

// Once its time is confirmed, a job is no longer in anyone's way, as far as the ledger and its
// proofs go. That's only safe while a request's notice is as long as the longest journey.
test "nobody can be asked to set out while they're on the way home from a job that has ended" {
  for minutes in 0..=12 * 60 {
    travel = Travel.of(minutes) else continue
    done = Slot { date: march(9), start: 9 * 60, end: 11 * 60, travel }
    for start in done.end..slot.latest by hours.step {
      next = Slot { date: done.date, start, end: slot.latest, travel: 0 }
      expect not (gives_notice(next, town_clock.moment(done.date, done.end)) and next.clashes(done))
    }
  }
}
