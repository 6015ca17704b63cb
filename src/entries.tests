import test_tabs { css }
import server/scenarios
import ./main { play }
import ./helpers/forms { click_outside }
import ./helpers/users { joined, offers, volunteer }

test "a volunteer adds an entry, takes it off the list, and removes it" with scenarios, test_tabs {
  play(() => {
    tab = volunteer("vera").open_tab("/entries")
    tab.click("Add an entry")
    tab.type("Skill", " van  DRIVING")
    tab.type("What you offer", "I have my own van.")
    tab.type("Travel time", "30")
    tab.click("Save")
    expect tab.texts(css("li h2, li p, li small"))
      == ["Van driving", "I have my own van.", "30 min of travel each way"]

    tab.click("Edit Van driving")
    tab.click("List it in the directory")
    tab.click("Save")
    expect tab.is_visible("Not listed")

    tab.click("Remove Van driving")
    tab.click("Remove")
    expect tab.has_text(css("main"), "You aren't in the directory yet.")
  })
}

test "a stray click beside an entry's form keeps what was typed" with scenarios, test_tabs {
  play(() => {
    vera = volunteer("vera")
    _ = offers(vera, "First aid")
    tab = vera.open_tab("/entries")
    tab.click(each("Add an entry", "Edit First aid"))
    tab.type("What you offer", "I was a nurse.")
    click_outside(tab)
    expect tab.count(css("form")) == 1 and tab.value("What you offer") == "I was a nurse."
  })
}

test "a heading keeps its first spelling, and lists each person once" with scenarios {
  play(() => {
    (vera, walt) = (volunteer("vera"), volunteer("walt"))
    _ = (offers(vera, "Piano tuning"), offers(walt, "piano TUNING"))
    expect walt.send(Server.entries.mine())[0].offer.skill == "Piano tuning"
    expect offers(vera, "PIANO tuning") fails e
      and e.message == "You already have an entry under Piano tuning."
  })
}

test "a volunteer has at most twelve entries" with scenarios {
  play(() => {
    vera = volunteer("vera")
    for number in 1..=12 { _ = offers(vera, "Skill {number}") }
    expect offers(vera, "One more") fails e and e.message.contains("Remove one")
  })
}

test "only a volunteer has entries, and only they can change them" with scenarios {
  play(() => {
    (vera, stranger) = (volunteer("vera"), joined("mal"))
    id = offers(vera, "First aid")
    own = vera.send(Server.entries.mine())[0]
    expect offers(stranger, "First aid") fails e and e.kind is :forbidden
    expect stranger.send(Server.entries.remove(Seen.of(own))) fails e and e.kind is :not_found
    expect stranger.send(Server.entries.update(id, Edit.of(own.offer, own.offer))) fails e
      and e.kind is :not_found
  })
}
