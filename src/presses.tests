// Tests site/src/presses.stet, at every button that decides something in one press. These need a
// server, so they're here with the other scenes.
import test_tabs { BrowserTab, css }
import server/scenarios { TestClient, becomes_true, wait }
import ./main { play }
import ./helpers/readings { asked, first_request }
import ./helpers/steps { accept_all, asks, does }
import ./helpers/towns { Town, after_asking, town }
import ./helpers/users { approved_organizer, set_standing, signed_in }

// The middle of a button, in the window.
fn spot_of(tab: BrowserTab, target: Str) -> (F64, F64) {
  box = tab.bounding_box(target)
  (box.x + box.width / 2.0, box.y + box.height / 2.0)
}

// Taps whatever is now at that spot.
fn tap_at(tab: BrowserTab, spot: (F64, F64)) {
  page = tab.bounding_box(css("html"))
  tab.finger_down(css("html"), spot.0 - page.x, spot.1 - page.y)
  tab.finger_up()
}

fn on_phone(client: TestClient, address: Str) -> BrowserTab {
  tab = client.open_tab(address)
  tab.resize(390, 844)
  tab
}

test "a second tap doesn't accept the request that slides under it" with scenarios, test_tabs {
  play(() => {
    Town { ana, omar, .. } = after_asking()
    pia = approved_organizer("pia", "Scouts")
    expect asks(pia, ana.van, 20)

    tab = on_phone(ana.client, "/diary")
    spot = spot_of(tab, "Accept Van driving on Sat, Mar 13")
    tap_at(tab, spot)
    wait(500ms)
    expect spot_of(tab, "Accept Van driving on Sat, Mar 20") == spot
    tap_at(tab, spot)
    wait(2s)
    expect asked(omar) == ["ana accepted"] and asked(pia) == ["ana pending"]
    expect first_request(pia).contact is none

    tap_at(tab, spot)
    expect becomes_true(1s, () => asked(pia) == ["ana accepted"])
  })
}

// Everything that one press decides, in a list whose rows then move.
type Decision = accept | decline_in_dialog | confirm_time | approve | ask_to_cover

// Returns a tab, the button that decides one thing, and the button that would decide the next.
fn about_to(decision: Decision) -> (BrowserTab, Text, Text) {
  Town { ana, omar, .. } = town()
  for day in 2..=4 { expect asks(omar, ana.van, day) }
  match decision {
    :accept => (
      on_phone(ana.client, "/diary"),
      "Accept Van driving on Tue, Mar 2",
      "Accept Van driving on Wed, Mar 3",
    )
    :decline_in_dialog => {
      tab = ana.client.open_tab("/diary")
      tab.resize(620, 600)  // At this width the dialog's button is in line with the Accepts.
      tab.click("Decline Van driving on Tue, Mar 2")
      (tab, "Decline it", "Accept Van driving on Thu, Mar 4")
    }
    :confirm_time => {
      accept_all(ana.client)
      wait(96h)
      (
        on_phone(ana.client, "/diary"),
        "Confirm Van driving on Tue, Mar 2",
        "Confirm Van driving on Wed, Mar 3",
      )
    }
    :approve => {
      for name in ["pia", "quin"] { set_standing(approved_organizer(name), :waiting) }
      (on_phone(signed_in("admin"), "/desk"), "Approve pia", "Approve quin")
    }
    :ask_to_cover => {
      accept_all(ana.client)
      for _ in 0..3 { does(ana, :drop) }
      tab = on_phone(signed_in("admin"), "/desk")
      (tab, "Ask ben to cover Tue, Mar 2", "Ask cy to cover Wed, Mar 3")
    }
  }
}

// Presses the button at that spot in the window, and fails if the button isn't there.
fn press_at(tab: BrowserTab, button: Str, spot: (F64, F64), is_finger: Bool) {
  box = tab.bounding_box(button)
  if is_finger {
    tab.finger_down(button, spot.0 - box.x, spot.1 - box.y)
    tab.finger_up()
  } else {
    tab.point_at(button, spot.0 - box.x, spot.1 - box.y)
    tab.pointer_down()
    tab.pointer_up()
  }
}

test "two presses on one spot within a second decide one thing, and a later one counts"
    with scenarios, test_tabs {
  set_time_limit(5m)
  play(() => {
    (tab, first, next) = about_to(each(Decision.all))
    (is_finger, pause) = each((true, 700ms), (false, 990ms))
    tab.hover(first)  // This scrolls it into view.
    ((x, y), began) = (spot_of(tab, first), Clock.now())
    press_at(tab, first, (x, y), is_finger)

    // Whatever the rows' heights are, the next button ends up there, and the hand slips a little.
    tab.scroll_by(css("html"), 0.0, spot_of(tab, next).1 - y)
    wait(began + pause - Clock.now())
    press_at(tab, next, (x + 6.0, y - 6.0), is_finger)
    wait(1s)
    expect not tab.is_visible(first) and tab.is_visible(next)

    press_at(tab, next, (x, y), is_finger)
    expect becomes_true(1s, () => not tab.is_visible(next))
  })
}

test "a quick press somewhere else counts, and so do quick keys" with scenarios, test_tabs {
  play(() => {
    (tab, first, next) = about_to(:accept)
    last = "Accept Van driving on Thu, Mar 4"
    if each(true, false) {
      for button in [first, last] {
        press_at(tab, button, spot_of(tab, button), is_finger: true)
        wait(600ms)
      }
    } else {
      for button in [first, last] {
        tab.press_in(button, "enter")
        wait(600ms)
      }
    }

    expect tab.is_visible(next) and tab.count(css("#to-answer li")) == 1
  })
}
