// A volunteer's diary, as they see it and as the coordinator does.
import time { YearMonth }
import ../../share/dates
import ../../share/hours
import ../../src/desk
import ../../src/diary { Diary }
import ./booking_list { BookingList }
import ./calendar { Calendar }
import ./layout { Shell }
import ./meter { Meter, MeterKey }
import ./month_picker { MonthPicker }

view DiaryScreen(edit month: YearMonth? = none) at "/diary" in Shell {
  live mine = await Server.diary.mine(@month)

  <title>"Your diary"</title>
  <main class="flow">
    <header>
      <hgroup>
        <h1>"Your diary"</h1>
        <p>"Only you and the coordinator see this page."</p>
      </hgroup>
      <a class="button" href="/volunteer">"Change allowance"</a>
    </header>
    if not @mine.is_listed {
      <p class="alert">
        <span>"Nobody can ask for you until you " <a href="/entries">"list an entry"</a> "."</span>
      </p>
    }
    <DiaryPages diary={@mine} on.month={@month = value}/>
  </main>
}

view VolunteerScreen(id: Text, edit month: YearMonth? = none) at "/desk/{id}" in Shell {
  live file = await Server.desk.volunteer_file(id, @month)

  <title>{@file.diary.name}</title>
  <main class="flow">
    <hgroup>
      <h1>{@file.diary.name}</h1>
      <p>"{@file.contact.phone} · {@file.contact.email}"</p>
    </hgroup>
    <DiaryPages diary={@file.diary} on.month={@month = value}/>
  </main>
}

view DiaryPages(diary: Diary, on.month: YearMonth?) {
  live month_name = dates.month_name(diary.month.first_day())
  live booked = diary.in_month.filter(card => card.stage is :accepted)
  live done = diary.in_month.filter(card => card.stage is :worked)
  live ended = diary.in_month.filter(card => card.stage is not :accepted | :worked)

  <div class="with-aside">
    <div class="sections">
      <BookingList id="to-answer" title="To answer" cards={diary.to_answer} side={:volunteer}/>
      <BookingList
        id="to-confirm"
        title="How long did it take?"
        cards={diary.to_confirm}
        side={:volunteer}
      />
      <BookingList
        id="booked"
        title="Coming up in {@month_name}"
        cards={@booked}
        side={:volunteer}
      />
      if @booked.is_empty() {
        <p class="empty">"Nothing is coming up in {@month_name}."</p>
      }
      <BookingList id="done" title="Done in {@month_name}" cards={@done} side={:volunteer}/>
      <BookingList id="ended" title="Not going ahead" cards={@ended} side={:volunteer}/>
    </div>
    <aside class="card stack">
      <MonthPicker month={diary.month} on.change={on.month(value)}/>
      <p class="hours-left">
        <b>{diary.tally.left_text()}</b>
        if diary.tally.left() < 0 { " the allowance" }
        " of {hours.text(diary.tally.allowance)}"
      </p>
      <Meter tally={diary.tally}/>
      <MeterKey tally={diary.tally}/>
      <Calendar diary={diary}/>
    </aside>
  </div>
}
