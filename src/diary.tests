import test_tabs { BrowserTab, css }
import server/scenarios { TestClient, becomes_true, wait }
import ./main { play }
import ./requests { Request }
import ./terms { Terms }
import ./helpers/readings { asked, first_request, own_diary }
import ./helpers/steps { accept_all, acting, asks, books, does, on_day }
import ./helpers/towns { Town, after_asking, town }
import ./helpers/users { approved_organizer, change_terms, set_standing, signed_in, van_driver }

test "a volunteer answers requests, and sees where each month's hours are"
    with scenarios, test_tabs {
  play(() => {
    (vera, omar) = (van_driver("vera", hours: 10), approved_organizer("omar"))
    expect asks(omar, vera.van, 9)
      and asks(omar, vera.van, 10, to: 10)
      and asks(omar, vera.van, 11, to: 12)
    in_april = Request { ..on_day(1), date: time.Date.of(2027, 4, 1) else never, end: 585 }
    _ = approved_organizer("pia").send(Server.requests.make(vera.van, "Van driving", in_april))

    tab = vera.client.open_tab("/diary")
    figures = css(".hours-left, .meter-key dd")
    expect tab.texts(css("#to-answer .leaf b")) == ["9", "10", "11", "1"]
    expect tab.texts(figures) == ["1 h left of 10 h", "0 h", "0 h", "9 h"]

    tab.click("Accept Van driving on Tue, Mar 9")
    tab.click("Decline Van driving on Thu, Mar 11")
    tab.click("Decline it")
    expect tab.texts(figures) == ["5 h left of 10 h", "0 h", "3 h", "2 h"]
    expect tab.attribute(css(".meter .booked"), "style")?.contains("30%") == true
    expect tab.attribute(css(".meter .asked"), "style")?.contains("20%") == true
    expect tab.texts(css("#booked h3, #booked .held, #booked a"))
      == ["Food Bank · Van driving", "Holds 3 h, travel included", "555-0199", "omar@example.com"]

    expect tab.texts(css(".day small")) == ["3 h", "2 h"]
    expect tab.texts(css("#ended .leaf b, #ended .status")) == ["11", "Declined"]

    tab.click("Next month")
    expect tab.count(css("#booked, #ended")) == 0
    expect tab.texts(figures) == ["8¼ h left of 10 h", "0 h", "0 h", "1¾ h"]
  })
}

test "a volunteer who accepts just too late is told what happened" with scenarios, test_tabs {
  play(() => {
    (vera, omar) = (van_driver("vera", hours: 10), approved_organizer("omar"))
    expect asks(omar, vera.van, 9)
    tab = vera.client.open_tab("/diary")
    tab.set_network(:late_request(2s))
    tab.click("Accept Van driving on Tue, Mar 9")
    omar.send(acting(first_request(omar), :withdraw))
    expect becomes_true(10s, () => tab.is_visible("The group has canceled that request."))
    expect becomes_true(10s, () => tab.is_visible("10 h left of 10 h"))
  })
}

test "lowering an allowance keeps what's booked, and stops new requests" with scenarios, test_tabs {
  play(() => {
    (vera, omar) = (van_driver("vera", hours: 10), approved_organizer("omar"))
    books(omar, vera, 9)
    _ = change_terms(vera.client, Terms { allowance: 2, phone: "555-0100" })

    expect vera.client.open_tab("/diary").texts(css(".hours-left"))
      == ["1 h over the allowance of 2 h"]
    expect first_request(omar).stage is :accepted and not asks(omar, vera.van, 10, to: 10)
  })
}

test "the time that a volunteer confirms replaces the time that was held"
    with scenarios, test_tabs {
  play(() => {
    (vera, omar) = (van_driver("vera", hours: 10), approved_organizer("omar"))
    books(omar, vera, 1)
    wait(8h)

    tab = vera.client.open_tab("/diary")
    expect tab.value("Time for Van driving on Mon, Mar 1") == "180"
    tab.type("Time for Van driving on Mon, Mar 1", "4½ h with travel")
    tab.click("Confirm Van driving on Mon, Mar 1")
    expect tab.texts(css(".hours-left, .meter-key dd"))
      == ["5½ h left of 10 h", "4½ h", "0 h", "0 h"]
    expect tab.attribute(css(".meter .worked"), "style")?.contains("45%") == true
    expect tab.texts(css("#done .held")) == ["Took 4½ h"]
    expect first_request(omar).stage is :worked and first_request(omar).worked is none
  })
}

test "time is confirmed by the volunteer, once, after the job" with scenarios {
  play(() => {
    (vera, omar) = (van_driver("vera", hours: 3), approved_organizer("omar"))
    expect asks(omar, vera.van, 1)
    confirming = Server.bookings.confirm_time(first_request(omar).id, 240)
    expect vera.client.send(confirming) fails e and e.message.contains("no time to confirm")
    accept_all(vera.client)
    wait(6h)
    expect vera.client.send(confirming) fails e and e.message.contains("once the job has ended")

    wait(1h)
    expect omar.send(confirming) fails e and e.kind is :not_found
    vera.client.send(confirming)
    expect vera.client.send(confirming) fails e and e.message.contains("already confirmed")
    expect own_diary(vera.client).tally.left() == -60
  })
}

// The middle of a button, in the window.
fn spot_of(tab: BrowserTab, target: Str) -> (F64, F64) {
  box = tab.bounding_box(target)
  (box.x + box.width / 2.0, box.y + box.height / 2.0)
}

// Taps whatever is now at that spot.
fn tap_at(tab: BrowserTab, spot: (F64, F64)) {
  page = tab.bounding_box(css("html"))
  tab.finger_down(css("html"), spot.0 - page.x, spot.1 - page.y)
  tab.finger_up()
}

fn on_phone(client: TestClient, address: Str) -> BrowserTab {
  tab = client.open_tab(address)
  tab.resize(390, 844)
  tab
}

test "a second tap doesn't accept the request that slides under it" with scenarios, test_tabs {
  play(() => {
    Town { ana, omar, .. } = after_asking()
    pia = approved_organizer("pia", "Scouts")
    expect asks(pia, ana.van, 20)

    tab = on_phone(ana.client, "/diary")
    spot = spot_of(tab, "Accept Van driving on Sat, Mar 13")
    tap_at(tab, spot)
    wait(500ms)
    expect spot_of(tab, "Accept Van driving on Sat, Mar 20") == spot
    tap_at(tab, spot)
    wait(2s)
    expect asked(omar) == ["ana accepted"] and asked(pia) == ["ana pending"]
    expect first_request(pia).contact is none

    tap_at(tab, spot)
    expect becomes_true(1s, () => asked(pia) == ["ana accepted"])
  })
}

// Everything that one press decides, in a list whose rows then move.
type Decision = accept | decline_in_dialog | confirm_time | approve | ask_to_cover

// Returns a tab, the button that decides one thing, and the button that would decide the next.
fn about_to(decision: Decision) -> (BrowserTab, Text, Text) {
  Town { ana, omar, .. } = town()
  for day in 2..=4 { expect asks(omar, ana.van, day) }
  match decision {
    :accept => (
      on_phone(ana.client, "/diary"),
      "Accept Van driving on Tue, Mar 2",
      "Accept Van driving on Wed, Mar 3",
    )
    :decline_in_dialog => {
      tab = ana.client.open_tab("/diary")
      tab.resize(620, 600)  // At this width the dialog's button is in line with the Accepts.
      tab.click("Decline Van driving on Tue, Mar 2")
      (tab, "Decline it", "Accept Van driving on Thu, Mar 4")
    }
    :confirm_time => {
      accept_all(ana.client)
      wait(96h)
      (
        on_phone(ana.client, "/diary"),
        "Confirm Van driving on Tue, Mar 2",
        "Confirm Van driving on Wed, Mar 3",
      )
    }
    :approve => {
      for name in ["pia", "quin"] { set_standing(approved_organizer(name), :waiting) }
      (on_phone(signed_in("admin"), "/desk"), "Approve pia", "Approve quin")
    }
    :ask_to_cover => {
      accept_all(ana.client)
      for _ in 0..3 { does(ana, :drop) }
      tab = on_phone(signed_in("admin"), "/desk")
      (tab, "Ask ben to cover Tue, Mar 2", "Ask cy to cover Wed, Mar 3")
    }
  }
}

// Presses the button at that spot in the window, and fails if the button isn't there.
fn press_at(tab: BrowserTab, button: Str, spot: (F64, F64), is_finger: Bool) {
  box = tab.bounding_box(button)
  if is_finger {
    tab.finger_down(button, spot.0 - box.x, spot.1 - box.y)
    tab.finger_up()
  } else {
    tab.point_at(button, spot.0 - box.x, spot.1 - box.y)
    tab.pointer_down()
    tab.pointer_up()
  }
}

test "two presses on one spot within a second decide one thing, and a later one counts"
    with scenarios, test_tabs {
  set_time_limit(5m)
  play(() => {
    (tab, first, next) = about_to(each(Decision.all))
    (is_finger, pause) = each((true, 700ms), (false, 990ms))
    tab.hover(first)  // This scrolls it into view.
    ((x, y), began) = (spot_of(tab, first), Clock.now())
    press_at(tab, first, (x, y), is_finger)

    // Whatever the rows' heights are, the next button ends up there, and the hand slips a little.
    tab.scroll_by(css("html"), 0.0, spot_of(tab, next).1 - y)
    wait(began + pause - Clock.now())
    press_at(tab, next, (x + 6.0, y - 6.0), is_finger)
    wait(1s)
    expect not tab.is_visible(first) and tab.is_visible(next)

    press_at(tab, next, (x, y), is_finger)
    expect becomes_true(1s, () => not tab.is_visible(next))
  })
}

test "a quick press somewhere else counts, and so do quick keys" with scenarios, test_tabs {
  play(() => {
    (tab, first, next) = about_to(:accept)
    last = "Accept Van driving on Thu, Mar 4"
    if each(true, false) {
      for button in [first, last] {
        press_at(tab, button, spot_of(tab, button), is_finger: true)
        wait(600ms)
      }
    } else {
      for button in [first, last] {
        tab.press_in(button, "enter")
        wait(600ms)
      }
    }

    expect tab.is_visible(next) and tab.count(css("#to-answer li")) == 1
  })
}
