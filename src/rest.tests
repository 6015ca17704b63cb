import test_tabs { css }
import server/scenarios
import ./main { play }
import ./helpers/calendar { march }
import ./helpers/readings { names_listed }
import ./helpers/steps { asks }
import ./helpers/users { approved_organizer, van_driver }

test "a volunteer blocks out days, and nobody can ask for them then" with scenarios, test_tabs {
  play(() => {
    (vera, omar) = (van_driver("vera"), approved_organizer("omar"))
    tab = vera.client.open_tab("/diary")
    shaded = css(".day[aria-pressed=true] span")
    tab.click("Rest on Tuesday, March 9")
    tab.click("Rest every Sunday")
    expect tab.texts(shaded) == ["7", "9", "14", "21", "28"]
    for day in [9, 14] {
      expect names_listed(omar, march(day)).is_empty() and not asks(omar, vera.van, day)
    }

    tab.click("Rest on Tuesday, March 9")
    tab.click("Rest every Sunday")
    expect tab.count(shaded) == 0 and asks(omar, vera.van, 9)
    expect asks(approved_organizer("pia"), vera.van, 14)
  })
}

test "the calendar shows each day's hours, which a new rest day leaves alone"
    with scenarios, test_tabs {
  play(() => {
    (vera, omar) = (van_driver("vera"), approved_organizer("omar"))
    expect asks(omar, vera.van, 9)
      and asks(omar, vera.van, 9, from: 14, to: 15)
      and asks(omar, vera.van, 20)
    tab = vera.client.open_tab("/diary")
    tab.click("Rest on Tuesday, March 9")
    expect tab.is_visible("What's already on that day stands until you decline or cancel it.")
    expect tab.texts(css(".day small")) == ["5 h", "3 h"]
    expect tab.attribute("Rest on Saturday, March 20", "aria-description") == "3 h"

    // March begins on a Monday, and April on a Thursday.
    expect tab.count(css(".blank")) == 0
    tab.click("Next month")
    expect tab.count(css(".blank")) == 3 and tab.count(css(".day")) == 30
  })
}

test "a rest day is a volunteer's, and within the coming year" with scenarios {
  play(() => {
    (vera, omar) = (van_driver("vera"), approved_organizer("omar"))
    (past, far) = (march(1).plus_days(-1) else never, march(1).plus_days(367) else never)
    expect vera.client.send(Server.rest.set_date(past, true)) fails e
      and e.message == "That date has passed."
    expect vera.client.send(Server.rest.set_date(far, true)) fails e
      and e.message.contains("a year ahead")
    expect omar.send(Server.rest.set_date(march(9), true)) fails e and e.kind is :not_found
  })
}
