// The requests that an organizer has made.
import widgets/tabs
import ../../src/appeals { AppealCard }
import ../../src/bookings { Card }
import ./booking_list { AppealList, BookingList }
import ./layout { Shell }

table Period | label: Str {
  upcoming   | "Upcoming"
  past       | "Past"
}

view RequestsScreen(edit period: Period = :upcoming) at "/requests" in Shell {
  live cards = await Server.bookings.requested()
  live all_appeals = await Server.appeals.mine()
  live shown = @cards.filter(card => card.is_over == (@period is :past))
  live by_name = @shown.filter(card => card.appeal_id is none)
  live in_appeals = @shown.filter(card => card.appeal_id is not none)
  live appeals = @all_appeals.filter(appeal => appeal.is_over == (@period is :past))

  <title>"Your requests"</title>
  <main class="flow reading">
    <header>
      <h1>"Your requests"</h1>
      <a class="button primary" href="/directory">"Find a volunteer"</a>
    </header>
    <tabs.Tabs
      id="period"
      aria-label="Period"
      items={Period.all}
      selected={@period}
      on.select={@period = value}
    >
      view label(choice) { {choice.label} }
    </tabs.Tabs>
    <tabs.Panel id="period" class="sections">
      if @shown.is_empty() and @appeals.is_empty() {
        <p class="empty">"You have no {@period.name} requests."</p>
      }
      match @period {
        :upcoming => <Upcoming cards={@by_name} appeals={@appeals} in_appeals={@in_appeals}/>
        :past => {
          <AppealList
            id="past-appeals"
            title="Appeals, latest first"
            appeals={@appeals.reversed()}
            cards={@in_appeals}
          />
          <BookingList
            id="past"
            title="Latest first"
            cards={@by_name.reversed()}
            side={:organizer}
          />
        }
      }
    </tabs.Panel>
  </main>
}

view Upcoming(cards: [Card], appeals: [AppealCard], in_appeals: [Card]) {
  live going_ahead = appeals.filter(appeal => not has_ended(appeal))
  live booked = cards.filter(card => card.stage is :accepted | :worked)
  live waiting = cards.filter(card => card.stage is :pending)
  live uncovered = cards.filter(card => card.needs_cover)
  live ended =
    cards.filter(card => not card.needs_cover and card.stage is not :accepted | :worked | :pending)

  <BookingList
    id="uncovered"
    title="The coordinator is looking for cover"
    cards={@uncovered}
    side={:organizer}
  />
  <AppealList id="appeals" title="Appeals" appeals={@going_ahead} cards={in_appeals}/>
  <BookingList id="booked" title="Booked" cards={@booked} side={:organizer}/>
  <BookingList id="waiting" title="Asked" cards={@waiting} side={:organizer}/>
  <BookingList id="ended" title="Not going ahead" cards={@ended} side={:organizer}/>
  <AppealList
    id="ended-appeals"
    title="Appeals not going ahead"
    appeals={appeals.filter(has_ended)}
    cards={in_appeals}
  />
}

fn has_ended(appeal: AppealCard) -> Bool { appeal.is_canceled or appeal.needed == 0 }
