// Which cancellation a request, an appeal or a spare counts as cover for.
import tasks
import test_tabs { css }
import server/scenarios { TestClient, kill, start }
import ./appeals { NewAppeal }
import ./bookings
import ./main { play }
import ./helpers/calendar { march }
import ./helpers/readings {
  asked, cover_lines, omars_cancellations, own_diary, short_appeals, span_of, to_cover,
}
import ./helpers/steps { appeals_for, asks, books, coordinator_asks, does, for_people }
import ./helpers/towns {
  Town, after_accepting, after_asking_for_cover, let_down, made_up_van, town, with_two_replacements,
}
import ./helpers/users { approved_organizer, offers, set_disabled, signed_in, van_driver }

// ## An organizer's own requests

test "a replacement that the organizer finds counts as cover" with scenarios {
  play(() => {
    (omar, abe) = (let_down(), van_driver("abe", travel: 15))
    expect asks(omar, abe.van, 9, from: 14, to: 15) and to_cover()[0].waiting_for is none
    expect asks(omar, abe.van, 9, from: 10, to: 12) and to_cover()[0].waiting_for == "abe"
  })
}

test "an evening's job isn't cover for the whole day's that it overlaps" with scenarios {
  play(() => {
    (omar, abe) = (let_down([(9, 17)]), van_driver("abe"))
    books(omar, abe, 9, from: 16, to: 19)
    expect omars_cancellations().map(span_of) == [(9, 17)]
  })
}

test "a replacement covers its own job, and not another that overlaps it" with scenarios {
  play(() => {
    (omar, abe) = (let_down([(9, 11), (10, 16)]), van_driver("abe"))
    books(omar, abe, 9, from: 10, to: 16)
    expect omars_cancellations().map(span_of) == [(9, 11)]
  })
}

test "two jobs at the same time each need a replacement" with scenarios {
  play(() => {
    omar = let_down([(9, 11), (9, 11)])
    expect asks(omar, van_driver("abe").van, 9) and asks(omar, van_driver("zoe").van, 9)
    expect omars_cancellations().filter_map(it => it.waiting_for) == ["abe", "zoe"]
  })
}

test "asking a made-up driver isn't cover for a real one" with scenarios {
  play(() => {
    expect asks(let_down(), made_up_van(), 9)
    expect omars_cancellations()[0].waiting_for is none
  })
}

// ## Appeals

test "an appeal takes over a cancellation, and the desk lists the job once" with scenarios {
  play(() => {
    Town { ana, ben, cy, dee, eve, omar } = town()
    books(omar, ana, 13)
    does(ana, :drop)
    expect to_cover().size == 1

    _ = appeals_for(omar, 1)
    expect asked(omar) == ["ana dropped", "ben pending"] and to_cover().is_empty()
    for who in [ben, cy, dee, eve] { does(who, :decline) }
    expect own_diary(ana.client).to_answer.is_empty()
    expect to_cover().is_empty() and short_appeals().map(it => it.short) == [1]
  })
}

const on_march_9 = NewAppeal { ..for_people(2), date: march(9) }

test "an appeal takes over one cancellation for each place, the nearest first, and for good"
    with scenarios {
  play(() => {
    omar = let_down([(8, 12), (10, 16), (9, 12), (9, 11)])
    _ = (van_driver("abe"), van_driver("zoe"))
    (needed, left): (Int, List<(Int, Int)>) =
      each((1, [(8, 12), (9, 12), (10, 16)]), (2, [(8, 12), (10, 16)]), (6, [(10, 16)]))
    made = omar.send(Server.appeals.make("Van driving", NewAppeal { ..on_march_9, needed }))
    expect omars_cancellations().map(span_of).sorted() == left
    expect omars_cancellations().all(it => it.waiting_for is none)

    omar.send(Server.appeals.cancel(made.id))
    expect omars_cancellations().map(span_of).sorted() == left
  })
}

test "an appeal leaves a cancellation that awaits an answer, or is another group's or skill's"
    with scenarios {
  play(() => {
    (omar, abe) = (let_down(), van_driver("abe"))
    _ = offers(abe.client, "First aid")
    _ = omar.send(Server.appeals.make("First aid", on_march_9))
    does(abe, :decline)
    _ = approved_organizer("pia").send(Server.appeals.make("Van driving", on_march_9))
    expect to_cover().size == 1

    coordinator_asks(van_driver("zoe"))
    _ = omar.send(Server.appeals.make("Van driving", on_march_9))
    expect to_cover().map(it => it.waiting_for) == [some("zoe")]
  })
}

// ## Spares

fn uncovered_count(organizer: TestClient) -> Int {
  organizer.send(Server.bookings.requested()).count(it => it.needs_cover)
}

// Ana and Ben both accept, and then Ana cancels and the coordinator asks Cy.
fn with_one_of_two_replaced() -> Town {
  people = after_accepting()
  books(people.omar, people.ben, 13)
  does(people.ana, :drop)
  coordinator_asks(people.cy)
  people
}

test "when one of two replacements cancels, the desk waits for the other"
    with scenarios, test_tabs {
  play(() => {
    Town { ben, cy, dee, omar, .. } = with_two_replacements()
    does(ben, :drop)
    expect signed_in("admin").open_tab("/desk").texts(css("#cover .status"))
      == ["Waiting for cy to answer"]
    expect coordinator_asks(dee) fails e and e.message.contains("already been asked")

    if each(true, false) {
      does(cy, :accept)
      expect cover_lines().is_empty() and uncovered_count(omar) == 0
    } else {
      does(cy, :decline)
      expect cover_lines() == ["offers dee, eve"] and uncovered_count(omar) == 1
    }
  })
}

test "when one of two who accepted cancels, the job is covered until the other does too"
    with scenarios {
  play(() => {
    Town { ben, cy, omar, .. } = with_two_replacements()
    does(cy, :accept)
    does(ben, :drop)
    expect cover_lines().is_empty() and uncovered_count(omar) == 0
    does(cy, :drop)
    expect cover_lines() == ["offers dee, eve"]
  })
}

test "a spare replacement covers for the job's other driver" with scenarios {
  play(() => {
    Town { ben, cy, dee, omar, .. } = with_one_of_two_replaced()
    expect asks(omar, dee.van, 13)
    does(ben, :drop)
    expect cover_lines().sorted() == ["waiting for cy", "waiting for dee"]

    does(cy, :accept)
    if each(true, false) {
      does(dee, :accept)
      expect cover_lines().is_empty()
    } else {
      does(dee, :decline)
      expect cover_lines() == ["offers eve"]
    }
  })
}

test "a cancellation's only replacement doesn't cover for the other driver too" with scenarios {
  play(() => {
    Town { ben, cy, .. } = with_one_of_two_replaced()
    does(cy, :accept)
    does(ben, :drop)
    expect cover_lines() == ["offers dee, eve"]
  })
}

test "a spare replacement covers just if their request would as a new one" with scenarios {
  play(() => {
    Town { eve, omar, .. } = with_two_replacements()
    (asker, heading, day, from, is_covered) = each(
      ("omar", "Van driving", 13, 10, true),
      ("omar", "Van driving", 13, 11, false),
      ("omar", "Van driving", 20, 9, false),
      ("omar", "First aid", 13, 9, false),
      ("pia", "Van driving", 13, 9, false),
    )
    organizer = if asker == "omar" { omar } else { approved_organizer(asker) }
    entry_id = if heading == "First aid" { offers(eve.client, "First aid") } else { eve.van }
    expect asks(organizer, entry_id, day, from, to: from + 2, heading: heading)
    does(eve, :accept)
    does(eve, :drop)
    expect to_cover().map(it => it.waiting_for) == [if is_covered { some("cy") } else { none }]
  })
}

test "three replacements cover one place, however many of them drop out" with scenarios {
  play(() => {
    Town { ben, cy, dee, omar, .. } = after_asking_for_cover()
    expect asks(omar, cy.van, 13) and asks(omar, dee.van, 13)
    does(ben, :accept)
    does(ben, :drop)
    expect cover_lines() == ["waiting for cy"]
    does(cy, :decline)
    expect cover_lines() == ["waiting for dee"]
    does(dee, :decline)
    expect cover_lines() == ["offers eve"]
  })
}

// Each cancellation on the desk, as in "ana's: waiting for cy".
fn lines_by_canceler() -> List<Text> {
  lines = cover_lines()
  List.filled_by(lines.size, i => Text("{to_cover()[i].canceled_by}'s: {lines[i]}"))
}

test "of two spares, the one who is nearest in time covers the next cancellation" with scenarios {
  play(() => {
    Town { ana, ben, cy, dee, omar, .. } = after_accepting()
    books(omar, ben, 13, from: 10, to: 12)
    does(ana, :drop)
    expect asks(omar, dee.van, 13, from: 10, to: 12) and asks(omar, cy.van, 13)
    does(ben, :drop)
    expect lines_by_canceler() == ["ana's: waiting for cy", "ben's: waiting for dee"]
  })
}

test "of two spares who are as near, one who has yet to answer goes, and else the later asked"
    with scenarios {
  play(() => {
    Town { ben, dee, omar, .. } = with_one_of_two_replaced()
    expect asks(omar, dee.van, 13)
    is_accepted = each(true, false)
    if is_accepted {
      does(dee, :accept)
      expect cover_lines().is_empty()
    }

    does(ben, :drop)
    expect lines_by_canceler()
      == if is_accepted {
        ["ben's: waiting for cy"]
      } else {
        ["ana's: waiting for cy", "ben's: waiting for dee"]
      }
  })
}

test "a spare covers for someone who is disabled, and outlasts a restart" with scenarios {
  play(() => {
    _ = with_two_replacements()
    set_disabled("ben", true)
    kill()
    start([])
    expect cover_lines() == ["waiting for cy"]
  })
}

test "two volunteers cancel at once, and the one spare covers just one of them" with scenarios {
  play(() => {
    Town { ana, ben, cy, dee, eve, omar } = after_accepting()
    for who in [ben, eve] { books(omar, who, 13) }

    does(ana, :drop)
    expect asks(omar, cy.van, 13) and asks(omar, dee.van, 13)
    leavers = [ben, eve]
    simulate(only: [], () => _ = tasks.map_index(2, i => does(leavers[i], :drop)))
    expect cover_lines().sorted() == ["offers ", "waiting for cy", "waiting for dee"]
  })
}
