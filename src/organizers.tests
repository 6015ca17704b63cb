import test_tabs { css }
import server/scenarios { becomes_true }
import ./desk
import ./main { play }
import ./organizer { GroupName }
import ./helpers/readings { first_request }
import ./helpers/steps { asks, books }
import ./helpers/users {
  approved_organizer, change_details, joined, offers, own_application, set_standing, signed_in,
  van_driver, volunteer,
}
import ./helpers/values { Spelling }

test "a member applies for a group, and the coordinator approves them" with scenarios, test_tabs {
  play(() => {
    tab = joined("omar").open_tab("/")
    tab.click("Find help for a group")
    tab.type("Group", "Food Bank")
    tab.type("Phone", "555-0199")
    tab.click("Apply")
    expect tab.is_visible("Your application is with the coordinator.")

    office = signed_in("admin").open_tab("/people")
    expect office.texts(css(".organizers small")) == ["omar · omar@example.com · 555-0199"]
    office.click("Approve omar")
    expect becomes_true(5s, () => tab.has_text(css(".alert"), "You're approved."))
  })
}

test "an approval outlasts a new phone number, but not a new group" with scenarios {
  play(() => {
    omar = approved_organizer("omar", "Food Bank")
    change_details(omar, "Food Bank")
    expect own_application(omar).standing is :approved
    change_details(omar, "Scouts")
    expect own_application(omar).standing is :waiting
  })
}

test "respelling a group keeps its approval and its contact details, and it's still one group"
    with scenarios {
  play(() => {
    (vera, omar) = (van_driver("vera"), approved_organizer("omar"))
    books(omar, vera, 9)

    change_details(omar, "food  bank")
    expect own_application(omar).application.group == "food  bank"
    expect own_application(omar).standing is :approved
    expect first_request(omar).contact?.phone == "555-0100" and asks(omar, vera.van, 10)
    expect signed_in("admin").send(Server.desk.overview(none)).loads[0].group_count == 1

    for group in ["Food Banks", "FOOD BANKS", "Food Bank"] {
      change_details(omar, group)
      expect own_application(omar).standing is :waiting and first_request(omar).contact is none
    }
  })
}

test "respelling a group doesn't lift a suspension" with scenarios {
  play(() => {
    pia = approved_organizer("pia", "Scouts")
    set_standing(pia, :refused)
    change_details(pia, "SCOUTS")
    expect own_application(pia).standing is :refused
  })
}

test "one group's organizers are listed together, however they spell it" with scenarios {
  play(() => {
    for (name, group) in [
      ("omar", " Food Bank"), ("pia", "Chess Club"), ("quin", "Scouts"), ("rosa", "food bank"),
    ] {
      _ = approved_organizer(name, group)
    }

    expect signed_in("admin").send(Server.organizers.list()).map(it => it.name)
      == ["pia", "omar", "rosa", "quin"]
  })
}

test "a group is one group however it's typed, and any other name is another" (
  first: Spelling,
  second: Spelling,
) with scenarios {
  set_time_limit(5m)
  play(() => {
    (vera, admin) = (volunteer("vera", hours: 20), signed_in("admin"))
    (van, omar) = (offers(vera, "Van driving"), approved_organizer("omar", first.typed()))

    // These differ by a letter, an accent, a missing space and a mark.
    others: [GroupName] = ["Caf\u{e9} works", "Cafe work", "Caf\u{e9}work", "Caf\u{e9} work."]
    for standing in Standing.all {
      for name in [GroupName(second.typed())] + others {
        change_details(omar, first.typed())
        set_standing(omar, standing)
        change_details(omar, name)
        expect own_application(omar).application.group == name
        expect own_application(omar).standing == if others.has(name) { :waiting } else { standing }
      }
    }

    // On the coordinator's lists, Pia and Rosa are from one group.
    expect asks(approved_organizer("pia", first.typed()), van, 10)
    expect asks(approved_organizer("quin", "Caf\u{e9} workshops"), van, 11)
    expect asks(approved_organizer("rosa", second.typed()), van, 12)
    expect admin.send(Server.desk.overview(none)).loads[0].group_count == 2
    expect admin.send(Server.organizers.list()).map(it => it.name)
      == ["omar", "pia", "rosa", "quin"]
  })
}

test "nobody approves themselves, or swaps the group as it's being approved" with scenarios {
  play(() => {
    mal = joined("mal")
    mal.send(Server.organizers.apply(Application { group: "Chess Club", phone: "555-0111" }))
    approving = Server.organizers.decide(Seen.of(own_application(mal)), :approved)
    expect mal.send(approving) fails e and e.kind is :forbidden

    change_details(mal, "Hospice")
    expect signed_in("admin").send(approving) fails e and e.code == "changed_elsewhere"
  })
}
