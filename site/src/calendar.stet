// A month of a diary. Its volunteer presses a date, or a weekday, to block it out.
import widgets/toasts
import ../../share/dates { Weekday }
import ../../share/hours
import ../../src/diary { Day, Diary }
import ../../src/rest

pub view Calendar(diary: Diary) {
  <div class="calendar" role="group" aria-label="Rest days">
    for weekday in Weekday.all {
      is_resting = diary.rest_weekdays.has(weekday)
      <button
        class="plain weekday"
        aria-label="Rest every {weekday.title}"
        aria-pressed={is_resting}
        disabled={not diary.is_own}
        on.click={await Server.rest.set_weekday(weekday, not is_resting)}
      >
        {weekday.title.first_bytes(3)}
      </button>
    }
    for _blank in 1..diary.month.first_day().weekday() { <span class="blank"></span> }
    for day in diary.days { <DayButton day={day} diary={diary}/> }
  </div>
  <small class="muted">
    "Shaded days are rest days."
    if diary.is_own {
      " Press a date to block it out, or a weekday to rest every week."
    }
  </small>
}

view DayButton(day: Day, diary: Diary) {
  live weekday = dates.weekday(day.date)
  live load: Text = if day.minutes > 0 { hours.text(day.minutes) } else { "" }

  fn toggle() {
    if diary.rest_weekdays.has(@weekday) {
      toasts.show("You rest every {@weekday.title}. To change that, press the top of its column.")
      return
    }

    will_rest = not day.is_resting
    await Server.rest.set_date(day.date, will_rest)
    if will_rest and day.minutes > 0 {
      toasts.show("What's already on that day stands until you decline or cancel it.")
    }
  }

  <button
    class="plain day"
    class.past={day.date < diary.today}
    aria-label="Rest on {dates.long(day.date)}"
    aria-description={@load}
    aria-pressed={day.is_resting}
    aria-current={if day.date == diary.today { "date" }}
    disabled={not diary.is_own or day.date < diary.today}
    on.click={await toggle()}
  >
    <span>"{day.date.day}"</span>
    if day.minutes > 0 { <small>{@load}</small> }
  </button>
}
