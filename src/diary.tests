import test_tabs { css }
import server/scenarios { becomes_true, wait }
import ./main { play }
import ./requests { Request }
import ./terms { Terms }
import ./helpers/readings { first_request, own_diary }
import ./helpers/steps { accept_all, acting, asks, books, on_day }
import ./helpers/users { approved_organizer, change_terms, van_driver }

test "a volunteer answers requests, and sees where each month's hours are"
    with scenarios, test_tabs {
  play(() => {
    (vera, omar) = (van_driver("vera", hours: 10), approved_organizer("omar"))
    expect asks(omar, vera.van, 9)
      and asks(omar, vera.van, 10, to: 10)
      and asks(omar, vera.van, 11, to: 12)
    in_april = Request { ..on_day(1), date: time.Date.of(2027, 4, 1) else never, end: 585 }
    _ = approved_organizer("pia").send(Server.requests.make(vera.van, "Van driving", in_april))

    tab = vera.client.open_tab("/diary")
    figures = css(".hours-left, .meter-key dd")
    expect tab.texts(css("#to-answer .leaf b")) == ["9", "10", "11", "1"]
    expect tab.texts(figures) == ["1 h left of 10 h", "0 h", "0 h", "9 h"]

    tab.click("Accept Van driving on Tue, Mar 9")
    tab.click("Decline Van driving on Thu, Mar 11")
    tab.click("Decline it")
    expect tab.texts(figures) == ["5 h left of 10 h", "0 h", "3 h", "2 h"]
    expect tab.attribute(css(".meter .booked"), "style")?.contains("30%") == true
    expect tab.attribute(css(".meter .asked"), "style")?.contains("20%") == true
    expect tab.texts(css("#booked h3, #booked .held, #booked a"))
      == ["Food Bank · Van driving", "Holds 3 h, travel included", "555-0199", "omar@example.com"]

    expect tab.texts(css(".day small")) == ["3 h", "2 h"]
    expect tab.texts(css("#ended .leaf b, #ended .status")) == ["11", "Declined"]

    tab.click("Next month")
    expect tab.count(css("#booked, #ended")) == 0
    expect tab.texts(figures) == ["8¼ h left of 10 h", "0 h", "0 h", "1¾ h"]
  })
}

test "a volunteer who accepts just too late is told what happened" with scenarios, test_tabs {
  play(() => {
    (vera, omar) = (van_driver("vera", hours: 10), approved_organizer("omar"))
    expect asks(omar, vera.van, 9)
    tab = vera.client.open_tab("/diary")
    tab.set_network(:late_request(2s))
    tab.click("Accept Van driving on Tue, Mar 9")
    omar.send(acting(first_request(omar), :withdraw))
    expect becomes_true(10s, () => tab.is_visible("The group has canceled that request."))
    expect becomes_true(10s, () => tab.is_visible("10 h left of 10 h"))
  })
}

test "lowering an allowance keeps what's booked, and stops new requests" with scenarios, test_tabs {
  play(() => {
    (vera, omar) = (van_driver("vera", hours: 10), approved_organizer("omar"))
    books(omar, vera, 9)
    _ = change_terms(vera.client, Terms { allowance: 2, phone: "555-0100" })

    expect vera.client.open_tab("/diary").texts(css(".hours-left"))
      == ["1 h over the allowance of 2 h"]
    expect first_request(omar).stage is :accepted and not asks(omar, vera.van, 10, to: 10)
  })
}

test "the time that a volunteer confirms replaces the time that was held"
    with scenarios, test_tabs {
  play(() => {
    (vera, omar) = (van_driver("vera", hours: 10), approved_organizer("omar"))
    books(omar, vera, 1)
    wait(8h)

    tab = vera.client.open_tab("/diary")
    expect tab.value("Time for Van driving on Mon, Mar 1") == "180"
    tab.type("Time for Van driving on Mon, Mar 1", "4½ h with travel")
    tab.click("Confirm Van driving on Mon, Mar 1")
    expect tab.texts(css(".hours-left, .meter-key dd"))
      == ["5½ h left of 10 h", "4½ h", "0 h", "0 h"]
    expect tab.attribute(css(".meter .worked"), "style")?.contains("45%") == true
    expect tab.texts(css("#done .held")) == ["Took 4½ h"]
    expect first_request(omar).stage is :worked and first_request(omar).worked is none
  })
}

test "time is confirmed by the volunteer, once, after the job" with scenarios {
  play(() => {
    (vera, omar) = (van_driver("vera", hours: 3), approved_organizer("omar"))
    expect asks(omar, vera.van, 1)
    confirming = Server.bookings.confirm_time(first_request(omar).id, 240)
    expect vera.client.send(confirming) fails e and e.message.contains("no time to confirm")
    accept_all(vera.client)
    wait(6h)
    expect vera.client.send(confirming) fails e and e.message.contains("once the job has ended")

    wait(1h)
    expect omar.send(confirming) fails e and e.kind is :not_found
    vera.client.send(confirming)
    expect vera.client.send(confirming) fails e and e.message.contains("already confirmed")
    expect own_diary(vera.client).tally.left() == -60
  })
}
