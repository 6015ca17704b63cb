// The requests that an organizer has made.
import widgets/tabs
import ../../src/bookings { Card }
import ./booking_list { BookingList }
import ./layout { Shell }

table Period | label: Str {
  upcoming   | "Upcoming"
  past       | "Past"
}

view RequestsScreen(edit period: Period = :upcoming) at "/requests" in Shell {
  live cards = await Server.bookings.requested()
  live shown = @cards.filter(card => card.is_over == (@period is :past))

  <title>"Your requests"</title>
  <main class="flow reading">
    <header>
      <h1>"Your requests"</h1>
      <a class="button primary" href="/directory">"Find a volunteer"</a>
    </header>
    <tabs.Tabs
      id="period"
      aria-label="Period"
      items={Period.all}
      selected={@period}
      on.select={@period = value}
    >
      view label(choice) { {choice.label} }
    </tabs.Tabs>
    <tabs.Panel id="period" class="sections">
      if @shown.is_empty() { <p class="empty">"You have no {@period.name} requests."</p> }
      match @period {
        :upcoming => <Upcoming cards={@shown}/>
        :past => <BookingList
          id="past"
          title="Latest first"
          cards={@shown.reversed()}
          side={:organizer}
        />
      }
    </tabs.Panel>
  </main>
}

view Upcoming(cards: [Card]) {
  live booked = cards.filter(card => card.stage is :accepted | :worked)
  live waiting = cards.filter(card => card.stage is :pending)
  live uncovered = cards.filter(card => card.needs_cover)
  live ended =
    cards.filter(card => not card.needs_cover and card.stage is not :accepted | :worked | :pending)

  <BookingList
    id="uncovered"
    title="The coordinator is looking for cover"
    cards={@uncovered}
    side={:organizer}
  />
  <BookingList id="booked" title="Booked" cards={@booked} side={:organizer}/>
  <BookingList id="waiting" title="Asked" cards={@waiting} side={:organizer}/>
  <BookingList id="ended" title="Not going ahead" cards={@ended} side={:organizer}/>
}
