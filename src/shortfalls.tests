import test_tabs { css }
import server/scenarios { checkpoint, wait }
import ./appeals
import ./main { play }
import ./helpers/calendar { wait_until }
import ./helpers/mailboxes { first_lines }
import ./helpers/readings {
  asked, counts, deadline, open_request, short_appeals, to_cover, tries_left,
}
import ./helpers/steps { accept_all, acting, appeals_for, books, dismissing, does }
import ./helpers/towns { Town, town }
import ./helpers/users {
  Driver, approved_organizer, change_details, set_standing, signed_in, van_driver,
}

fn ask_to_cover(id: Str, who: Driver) {
  signed_in("admin").send(Server.shortfalls.ask(id, who.van))
}

// Omar appeals for six. Three accept, Dee declines, and Eve lets hers expire.
fn three_short(people: Town) -> Text {
  id = appeals_for(people.omar, 6)
  for who in [people.ana, people.ben, people.cy] { does(who, :accept) }
  does(people.dee, :decline)
  wait_until(2, 11)
  id
}

test "short places are covered or dismissed, and whoever covers counts" with scenarios {
  play(() => {
    people = town()
    (eve, omar, since) = (people.eve, people.omar, checkpoint())
    id = three_short(people)
    expect counts(omar) == [6, 3, 0, 3]
    expect first_lines("omar", since).filter(it => not it.contains("accepted")) == [
      "Your appeal is 1 place short.",
      "Your appeal is 2 places short.",
      "Your appeal is 3 places short.",
    ]

    expect short_appeals().map(it => it.short) == [3] and to_cover().is_empty()
    expect short_appeals()[0].candidates.map(it => it.name) == ["eve"]
    ask_to_cover(id, eve)
    expect deadline(eve) == "Friday, March 5 at 11:00 am" and counts(omar) == [6, 3, 1, 2]
    expect short_appeals()[0].waiting_for == ["eve"] and tries_left(omar, eve) == 3

    does(eve, :accept)
    omar.send(dismissing(id, 6))
    expect counts(omar) == [5, 4, 0, 1] and short_appeals().map(it => it.short) == [1]
  })
}

test "each volunteer needs an hour's notice, and a short place leaves the desk at the start"
    with scenarios {
  play(() => {
    Town { ben, eve, omar, .. } = town(anas_travel: 60)
    wait_until(13, 7, 15)
    since = checkpoint()
    id = appeals_for(omar, 1)
    expect asked(omar) == ["ben pending"] and deadline(ben) == "Saturday, March 13 at 8:30 am"

    wait_until(13, 8, 30)
    expect first_lines("omar", since) == ["Your appeal is 1 place short."]
    expect asked(omar) == ["ben expired"] and counts(omar) == [1, 0, 0, 1]
    wait_until(13, 8, 59)
    expect short_appeals().map(it => (it.short, it.candidates.size)) == [(1, 0)]
    wait_until(13, 9)
    expect short_appeals().is_empty()
    expect omar.send(dismissing(id, 1)) fails e and e.message.contains("no longer")
    expect tries_left(omar, eve) == 2
  })
}

type CoverEnds = declined | expired | withdrawn | dropped

test "cover that's declined or expires leaves the place short, and cover that cancels passes it on"
    with scenarios {
  play(() => {
    omar = town().omar
    id = appeals_for(omar, 6)
    for name in ["ana", "ben", "cy", "dee", "eve"] { accept_all(signed_in(name)) }
    (flo, _) = (van_driver("flo"), van_driver("gus"))
    ask_to_cover(id, flo)
    expect short_appeals().map(it => (it.short, it.candidates.size)) == [(0, 0)]

    ending = each(CoverEnds.declined, CoverEnds.expired, CoverEnds.withdrawn, CoverEnds.dropped)
    if ending is :dropped { does(flo, :accept) }
    wait(20s)
    since = checkpoint()
    match ending {
      :declined => does(flo, :decline)
      :expired => wait(72h)
      :withdrawn => omar.send(acting(open_request(flo), :withdraw))
      :dropped => does(flo, :drop)
    }

    (expected, mail): ([Int; 4], List<Text>) = match ending {
      :declined | :expired => ([6, 5, 0, 1], ["Your appeal is 1 place short."])
      :withdrawn => ([5, 5, 0, 0], [])
      :dropped => ([6, 5, 1, 0], ["Your volunteer has had to cancel."])
    }

    expect counts(omar) == expected and first_lines("omar", since) == mail
    expect short_appeals().size == expected[3] and to_cover().is_empty()
  })
}

test "only a coordinator asks for cover, of one person for each short place" with scenarios {
  play(() => {
    Town { ana, omar, .. } = town()
    id = appeals_for(omar, 6)
    (flo, gus) = (van_driver("flo"), van_driver("gus"))
    expect omar.send(Server.shortfalls.ask(id, flo.van)) fails e and e.kind is :forbidden
    expect ask_to_cover(id, ana) fails e and e.message.contains("no longer cover")

    change_details(omar, "Scouts")
    expect ask_to_cover(id, flo) fails e and e.message.contains("Approve them first")
    set_standing(omar, :approved)
    ask_to_cover(id, flo)
    expect ask_to_cover(id, gus) fails e and e.message == not_short
    expect omar.send(dismissing(id, 6)) fails e and e.message == not_short
  })
}

test "a place is dismissed by its organizer or the coordinator, and once if both press"
    with scenarios {
  play(() => {
    people = town()
    dismiss = dismissing(three_short(people), 6)
    for other in [people.ana.client, approved_organizer("pia")] {
      expect other.send(dismiss) fails e and e.kind is :not_found
    }

    signed_in("admin").send(dismiss)
    expect people.omar.send(dismiss) fails _
    expect counts(people.omar) == [5, 3, 0, 2]
  })
}

test "a request by name isn't cover for a short place, and a canceled appeal leaves the desk"
    with scenarios {
  play(() => {
    people = town()
    id = three_short(people)
    books(people.omar, people.eve, 13)
    expect counts(people.omar) == [6, 3, 0, 3] and short_appeals().map(it => it.short) == [3]

    people.omar.send(Server.appeals.cancel(id))
    expect short_appeals().is_empty() and asked(people.omar).last() == "eve accepted"
    expect ask_to_cover(id, van_driver("flo")) fails e and e.message == not_short
  })
}

test "the desk lists a short job once, and the coordinator covers or dismisses each place"
    with scenarios, test_tabs {
  play(() => {
    people = town()
    _ = three_short(people)
    tab = signed_in("admin").open_tab("/desk")
    (job, lines) = ("Saturday, March 13, 9:00 am to 11:00 am · The hall", css("#cover p"))
    expect tab.texts(lines) == ["{job} · 3 places short"]
    expect tab.texts(css("#cover .name, #cover small")) == ["eve", "would have 17 h left"]

    tab.click("Ask eve to cover Sat, Mar 13")
    expect tab.texts(lines) == [
      "{job} · 2 places short",
      "Waiting for eve to answer",
      "Nobody else with this skill is free then",
    ]

    for _ in 0..2 {
      tab.click("Dismiss a short place for Van driving on Sat, Mar 13")
      tab.click("Need one fewer")
    }

    expect tab.texts(lines) == ["{job} · cover asked for", "Waiting for eve to answer"]
    expect tab.count(css("#cover button")) == 0
    does(people.eve, :accept)
    wait(5s)
    expect tab.texts(lines) == ["Nothing needs cover."] and counts(people.omar) == [4, 4, 0, 0]
  })
}
