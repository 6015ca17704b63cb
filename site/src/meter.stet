// A bar that shows where a month's allowance has gone.
import ../../share/hours
import ../../share/tally { Tally }

pub view Meter(tally: Tally) {
  live whole = max(1, max(tally.allowance, tally.used()))

  <div
    class="meter"
    role="img"
    aria-label="{hours.text(tally.used())} of {hours.text(tally.allowance)}"
  >
    <span class="worked" style.width="{percent(tally.worked, @whole)}%"></span>
    <span class="booked" style.width="{percent(tally.booked, @whole)}%"></span>
    <span class="asked" style.width="{percent(tally.asked, @whole)}%"></span>
  </div>
}

fn percent(part: Int, whole: Int) -> F64 { F64(part) * 100.0 / F64(whole) }

pub view MeterKey(tally: Tally) {
  <dl class="meter-key">
    <div><dt><i class="worked"></i>"Worked"</dt><dd>{hours.text(tally.worked)}</dd></div>
    <div><dt><i class="booked"></i>"Booked"</dt><dd>{hours.text(tally.booked)}</dd></div>
    <div><dt><i class="asked"></i>"Asked for"</dt><dd>{hours.text(tally.asked)}</dd></div>
  </dl>
}
