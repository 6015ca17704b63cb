// Whom the desk offers as cover, and who may ask them or say that none is needed.
import test_tabs { css }
import server/scenarios { becomes_true, wait }
import ../share/hours { Travel }
import ./bookings
import ./entries
import ./main { play }
import ./rest
import ./helpers/calendar { march }
import ./helpers/readings { own_diary, to_cover }
import ./helpers/steps { accept_all, acting, asks, does }
import ./helpers/towns { let_down }
import ./helpers/users { approved_organizer, offers, signed_in, van_driver, volunteer }

test "the coordinator sees who could cover, and asks until one accepts" with scenarios, test_tabs {
  play(() => {
    (omar, pia) = (let_down(), approved_organizer("pia"))
    abe = van_driver("abe", hours: 10, travel: 15)
    zoe = van_driver("zoe", hours: 4, travel: 15)
    expect asks(pia, abe.van, 20) and asks(pia, van_driver("busy").van, 9)
    van_driver("resting").client.send(Server.rest.set_date(march(9), true))
    _ = (van_driver("spent", hours: 2, travel: 15), offers(volunteer("gardener"), "Gardening"))

    tab = signed_in("admin").open_tab("/desk")
    expect tab.texts(css("#cover .when"))
      == ["Tuesday, March 9, 9:00 am to 11:00 am · The hall · vera canceled"]
    expect tab.texts(css("#cover .name, #cover small"))
      == ["zoe", "would have 1½ h left", "abe", "would have 5 h left"]
    tab.click("Ask zoe to cover Tue, Mar 9")
    expect tab.is_visible("Waiting for zoe to answer")

    does(zoe, :decline)
    wait(5s)
    expect tab.texts(css("#cover .name")) == ["abe"]
    tab.click("Ask abe to cover Tue, Mar 9")
    accept_all(abe.client)
    expect becomes_true(5s, () => tab.is_visible("Nothing needs cover."))
    booked = omar.send(Server.bookings.requested()).filter(card => card.stage is :accepted)
    expect booked.map(card => card.person) == ["abe"]
  })
}

test "only a coordinator asks for cover, and only one person at a time" with scenarios {
  play(() => {
    omar = let_down()
    (admin, id) = (signed_in("admin"), to_cover()[0].id)
    (ask_abe, ask_zoe) =
      (Server.cover.ask(id, van_driver("abe").van), Server.cover.ask(id, van_driver("zoe").van))
    expect omar.send(ask_abe) fails e and e.kind is :forbidden
    veras_van = signed_in("vera").send(Server.entries.mine())[0].id
    expect admin.send(Server.cover.ask(id, veras_van)) fails e
      and e.message.contains("no longer cover")
    admin.send(ask_abe)
    expect admin.send(ask_zoe) fails e and e.message.contains("already been asked")
    expect omar.send(Server.cover.dismiss(id)) fails e and e.message.contains("withdraw")
  })
}

test "the organizer can say that no cover is needed, but the volunteer can't"
    with scenarios, test_tabs {
  play(() => {
    omar = let_down()
    expect signed_in("vera").send(Server.cover.dismiss(to_cover()[0].id)) fails e
      and e.kind is :not_found
    tab = omar.open_tab("/requests")
    tab.click("No cover needed for Van driving on Tue, Mar 9")
    tab.click("Stop looking")
    expect to_cover().is_empty() and tab.count(css("#uncovered")) == 0
  })
}

test "someone who declined the group's next job is still offered for this one" with scenarios {
  play(() => {
    (omar, abe) = (let_down(), van_driver("abe"))
    expect asks(omar, abe.van, 9, from: 11, to: 13)
    does(abe, :decline)
    expect to_cover()[0].candidates.map(it => it.name) == ["abe"]
  })
}

test "a no counts for the organizer who asked, and not for their whole group" with scenarios {
  play(() => {
    (omar, abe) = (let_down(), van_driver("abe"))
    is_to_omar = each(true, false)
    expect asks(if is_to_omar { omar } else { approved_organizer("pia", "Food Bank") }, abe.van, 9)
    does(abe, :decline)
    expect to_cover()[0].candidates.is_empty() == is_to_omar
  })
}

type Hour = Int where 6 <= it <= 13
type Length = Int where 1 <= it <= 3
type Response = waits | accepts | declines

test "someone is offered as cover just if they're free and haven't said no to that time" (
  from: Hour,
  length: Length,
  travel: Travel,
  response: Response,
  is_same_group: Bool,
) with scenarios {
  set_time_limit(5m)
  play(() => {
    (omar, abe, to) = (let_down(), volunteer("abe", hours: 6), from + length)
    asker = if is_same_group { omar } else { approved_organizer("pia", "Scouts") }
    _ = offers(abe, "Van driving", travel)
    expect asks(asker, offers(abe, "First aid", travel), 9, from, to, heading: "First aid")
    if response is :accepts { accept_all(abe) }
    if response is :declines { abe.send(acting(own_diary(abe).to_answer[0], :decline)) }

    minutes_between = max(9 - to, from - 11) * 60
    is_offered = if response is :declines {
      minutes_between >= 0 or not is_same_group
    } else {
      minutes_between >= 2 * travel and (length + 2) * 60 + 4 * travel <= 6 * 60
    }

    expect to_cover()[0].candidates.any(it => it.name == "abe") == is_offered
  })
}
