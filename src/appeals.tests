// Making an appeal, canceling it, and how it's shown. line.tests has who is asked after that, and
// shortfalls.tests has the places that nobody could fill.
import test_tabs { css }
import server/scenarios { becomes_true, checkpoint, stored_rows, wait }
import ./bookings { Card }
import ./main { play }
import ./rest
import ./terms { Terms }
import ./helpers/calendar { march, wait_until }
import ./helpers/mailboxes { first_lines, inbox }
import ./helpers/readings {
  asked, counts, deadline, hours_held, names_listed, open_request, own_diary, tries_left,
}
import ./helpers/steps { acting, appealing, appeals_for, asks, books, does, for_people }
import ./helpers/towns { Town, town }
import ./helpers/users {
  approved_organizer, change_details, change_terms, offers, set_disabled, set_standing, signed_in,
  van_driver,
}

test "an appeal passes over those whom it doesn't fit, who keep their turn" with scenarios {
  play(() => {
    Town { ana, ben, cy, dee, eve, omar } = town()
    ana.client.send(Server.rest.set_date(march(13), true))
    _ = change_terms(ben.client, Terms { allowance: 2, phone: "555-0100" })
    since = checkpoint()

    reply = omar.post_call(appealing(2)).body + omar.post_call(Server.appeals.mine()).body
    expect asked(omar) == ["cy pending", "dee pending"] and counts(omar) == [2, 0, 2, 0]
    expect not reply.contains("ana") and not reply.contains("ben")
    for who in [cy, dee] {
      expect hours_held(who) == 3 and deadline(who) == "Tuesday, March 2 at 10:00 am"
    }

    expect names_listed(omar) == ["ana", "ben", "eve", "cy", "dee"]
    expect ["ana", "ben", "cy", "dee", "eve", "omar"].map(name => first_lines(name, since).size)
      == [0, 0, 1, 1, 0, 0]
    expect [ana, ben, cy, dee, eve].map(who => tries_left(omar, who)) == [2, 2, 2, 2, 3]
  })
}

test "an appeal for 0 or 7 is refused, and uses no try" with scenarios {
  play(() => {
    omar = town().omar
    wanted = `"date":"2027-03-13","start":540,"end":660,"place":"Hall","duty":"Go","needed"`
    for (needed, status) in [(0, 400), (7, 400), (6, 200)] {
      expect stored_rows("misses").is_empty() and stored_rows("appeals").is_empty()
      body: Text = "\{\"heading\":\"Van driving\",\"wanted\":\{{wanted}:{needed}}}"
      expect omar.post("/_calls/appeals/make", body).status() == status
    }
  })
}

test "an appeal is from an approved organizer, for a listed heading, and within the limits"
    with scenarios {
  play(() => {
    Town { ana, omar, .. } = town()
    expect ana.client.send(appealing(1)) fails e and e.kind is :forbidden
    expect signed_in("admin").send(appealing(1)) fails e and e.kind is :forbidden
    expect omar.send(Server.appeals.make("First aid", for_people(1))) fails e
      and e.kind is :not_found

    usual = for_people(1)
    for (wanted, problem) in [
      (NewAppeal { ..usual, end: 540 }, "end after it starts"),
      (NewAppeal { ..usual, date: march(1), start: 645 }, "too soon"),
      (NewAppeal { ..usual, date: march(1).plus_days(181) else never }, "180 days"),
    ] {
      expect omar.send(Server.appeals.make("Van driving", wanted)) fails e
        and e.message.contains(problem)
    }

    expect stored_rows("misses").is_empty() and stored_rows("appeals").is_empty()
    expect omar.send(Server.appeals.make("van  DRIVING", usual)).skill == "Van driving"
  })
}

test "an appeal skips its organizer, and says once that it's short" with scenarios {
  play(() => {
    omar = town().omar
    omar.send(Server.terms.sign_up(Terms { allowance: 20, phone: "555-0199" }))
    _ = offers(omar, "Van driving")
    since = checkpoint()
    _ = appeals_for(omar, 6)
    expect counts(omar) == [6, 0, 5, 1] and own_diary(omar).to_answer.is_empty()
    expect first_lines("omar", since) == ["Your appeal is 1 place short."]
  })
}

test "an appeal uses made-up people only if its heading has no real ones" with scenarios {
  play(() => {
    (omar, _) = (approved_organizer("omar"), van_driver("ana"))
    signed_in("admin").send(Server.sample.load())
    _ = appeals_for(omar, 3)
    expect asked(omar) == ["ana pending"]
    _ = omar.send(Server.appeals.make("Website help", for_people(1)))
    expect asked(omar) == ["ana pending", "Priya Raman pending"]
  })
}

type Ending = canceled | suspended | disabled

test "an appeal that's canceled, or whose organizer is put out, ends for good" with scenarios {
  play(() => {
    Town { ana, ben, cy, dee, omar, .. } = town()
    id = appeals_for(omar, 3)
    does(ana, :accept)
    omar.send(acting(open_request(cy), :withdraw))
    expect counts(omar) == [2, 1, 1, 0] and hours_held(dee) == 0

    wait(20s)
    since = checkpoint()
    ending = each(Ending.canceled, Ending.suspended, Ending.disabled)
    match ending {
      :canceled => omar.send(Server.appeals.cancel(id))
      :suspended => set_standing(omar, :refused)
      :disabled => for is_disabled in [true, false] { set_disabled("omar", is_disabled) }
    }

    back = signed_in("omar")
    set_standing(back, :approved)
    wait_until(4, 10)
    expect asked(back) == ["ana withdrawn", "ben withdrawn", "cy withdrawn"]
    expect hours_held(ana) == 0 and hours_held(ben) == 0 and first_lines("omar", since).is_empty()
    for name in ["ana", "ben"] {
      expect first_lines(name, since) == ["A group has canceled its request."]
    }

    expect back.send(Server.appeals.mine())[0].is_canceled
    expect back.send(Server.appeals.cancel(id)) fails e and e.message.contains("already been")
  })
}

test "only its organizer cancels an appeal, and only until the job starts" with scenarios {
  play(() => {
    Town { ana, omar, .. } = town()
    cancel = Server.appeals.cancel(appeals_for(omar, 1))
    does(ana, :accept)
    for other in [ana.client, approved_organizer("pia"), signed_in("admin")] {
      expect other.send(cancel) fails e and e.kind is :not_found
    }

    wait_until(13, 9)
    expect omar.send(cancel) fails e and e.message.contains("already begun")
    wait_until(13, 12)
    ana.client.send(Server.bookings.confirm_time(own_diary(ana.client).to_confirm[0].id, 180))
    set_standing(omar, :refused)
    expect counts(omar) == [1, 1, 0, 0] and not omar.send(Server.appeals.mine())[0].is_canceled
  })
}

test "a disabled volunteer's places pass on, in every appeal" with scenarios {
  play(() => {
    (omar, ana) = (approved_organizer("omar"), van_driver("ana"))
    for day in [12, 13] {
      _ = omar.send(Server.appeals.make("Van driving", NewAppeal {
        ..for_people(1),
        date: march(day),
      }))
    }

    does(ana, :accept)
    ben = van_driver("ben")
    set_disabled("ana", true)
    expect asked(omar) == ["ana declined", "ben pending", "ana dropped", "ben pending"]
    expect tries_left(omar, ben) == 1
  })
}

test "removing the sample town cancels an appeal that uses its people" with scenarios {
  play(() => {
    (omar, admin) = (approved_organizer("omar"), signed_in("admin"))
    admin.send(Server.sample.load())
    _ = appeals_for(omar, 1)
    admin.send(Server.sample.remove())
    expect asked(omar) == ["Dale Kowalski declined"]
    expect omar.send(Server.appeals.mine())[0].is_canceled
  })
}

test "an organizer appeals from a heading, and is told how it went" with scenarios, test_tabs {
  play(() => {
    omar = town().omar
    expect signed_in("admin").open_tab("/directory").count(css(".appeal")) == 0

    tab = omar.open_tab("/directory?date=2027-03-13")
    tab.click("Ask whoever's turn it is for Van driving")
    (people, report, expected): (Str, Str, [Int; 4]) = each(
      ("2 people", "Your appeal has gone to 2 people.", [2, 0, 2, 0]),
      (
        "6 people",
        "Your appeal has gone to 5 people. It's 1 place short, which the coordinator will see.",
        [6, 0, 5, 1],
      ),
    )
    tab.type("How many people", people)
    tab.type("Where", "The hall")
    tab.type("What needs doing", "Move boxes")
    tab.type("Until", "8:00 am")
    tab.click("Send appeal")
    expect tab.is_visible("It has to end after it starts.")

    // An appeal is made once, whatever the network does.
    tab.type("Until", "11:00 am")
    tab.set_network(:lost_reply(1))
    tab.click("Send appeal")
    expect becomes_true(45s, () => tab.is_visible(report))
    expect tab.count(css("form")) == 0 and counts(omar) == expected
  })
}

test "the organizer's list has an appeal as one job, with each person asked beneath it"
    with scenarios, test_tabs {
  play(() => {
    Town { ana, ben, cy, dee, omar, .. } = town()
    ben.client.send(Server.rest.set_date(march(13), true))
    _ = appeals_for(omar, 5)
    expect asks(omar, ben.van, 12)
    does(ana, :accept)
    does(dee, :decline)

    tab = omar.open_tab("/requests")
    figures = css(".counts span")
    expect tab.texts(css("#appeals h3, #appeals .when"))
      == ["Van driving", "9:00 am to 11:00 am · The hall"]
    expect tab.texts(figures) == ["5 needed", "1 accepted", "2 waiting", "2 short"]
    expect tab.texts(css(".asked .name, .asked .status")).join(", ")
      == "ana, Accepted, cy, Waiting for an answer, dee, Declined, eve, Waiting for an answer"
    expect tab.texts(css(".asked a")) == ["555-0100", "ana@example.com"]
    expect tab.texts(css("#booked h3, #waiting h3, #ended h3")) == ["ben · Van driving"]

    tab.click("Withdraw cy for Van driving on Sat, Mar 13")
    expect tab.has_text(css("dialog"), "Nobody will be asked in their place.")
    tab.click("Withdraw it")
    expect tab.texts(figures) == ["4 needed", "1 accepted", "1 waiting", "2 short"]
    expect hours_held(cy) == 0

    tab.click("Dismiss a short place for Van driving on Sat, Mar 13")
    tab.click("Need one fewer")
    expect tab.texts(figures) == ["3 needed", "1 accepted", "1 waiting", "1 short"]

    tab.click("Cancel the appeal for Van driving on Sat, Mar 13")
    tab.click("Cancel it")
    expect tab.count(css("#appeals")) == 0 and tab.texts(figures) == ["Canceled"]
    expect tab.count(css("#ended-appeals button, #ended-appeals a")) == 0
  })
}

test "an appeal that asked nobody stays in its organizer's list, and moves to the past"
    with scenarios, test_tabs {
  play(() => {
    omar = approved_organizer("omar")
    van_driver("ana").client.send(Server.rest.set_date(march(13), true))
    _ = appeals_for(omar, 2)
    change_details(omar, "Scouts")
    wait_until(13, 11)

    tab = omar.open_tab("/account")
    tab.click("Requests")
    expect tab.is_visible("You have no upcoming requests.")
    tab.click("Past")
    expect tab.texts(css(".counts span")) == ["2 needed", "0 accepted", "0 waiting", "2 short"]
    expect tab.count(css("#past-appeals button, .empty")) == 0
  })
}

test "an appeal and a job by name show their date alike, and go to the past together"
    with scenarios, test_tabs {
  play(() => {
    Town { ana, ben, omar, .. } = town()
    books(omar, ana, 13)
    _ = appeals_for(omar, 1)
    does(ben, :accept)
    leaves = css(".leaf span, .leaf b")
    upcoming = omar.open_tab("/requests")
    expect upcoming.texts(leaves).join(" ") == "Sat 13 Mar Sat 13 Mar"
    upcoming.close()

    wait_until(13, 11)
    past = omar.open_tab("/requests?period=past")
    expect past.texts(leaves).join(" ") == "Sat 13 Mar 2027 Sat 13 Mar 2027"
    expect past.texts(css(".contact a"))
      == ["555-0100", "ben@example.com", "555-0100", "ana@example.com"]
    expect past.count(css(".booking button")) == 0
  })
}

test "a volunteer is sent the same as for a request by name, apart from its id and deadline"
    with scenarios {
  play(() => {
    Town { ana, eve, omar, .. } = town()
    since = checkpoint()
    _ = appeals_for(omar, 2)
    expect asks(omar, eve.van, 13)
    (in_turn, by_name) = (open_request(ana), open_request(eve))
    expect Card { ..in_turn, id: by_name.id, expires: by_name.expires } == by_name

    wait(20s)
    expect inbox("ana", since).map(it => it.body) == inbox("eve", since).map(it => it.body)
  })
}
