import test_tabs { css }
import server/scenarios { wait }
import ./account { signed_in }
import ./bookings { acting, first_request }
import ./directory { names_listed }
import ./entries { offers }
import ./main { play }
import ./organizers { approved_organizer }
import ./requests { Cast, asks, cast }
import ./terms { Terms, change_terms, volunteer }

test "the coordinator sees who is nearly spent, and which skills rest on one person"
    with scenarios, test_tabs {
  play(() => {
    Cast { vera, omar, van } = cast(hours: 12)
    walt = volunteer("walt", hours: 8)
    _ = (offers(vera, "First aid"), offers(walt, "Gardening"))
    expect asks(omar, offers(walt, "Van driving"), 9)
    expect asks(omar, van, 9)
      and asks(omar, van, 10)
      and asks(approved_organizer("pia", "Scouts"), van, 11)

    tab = signed_in("admin").open_tab("/desk")
    expect tab.texts(css("#nearly-spent a, #nearly-spent small, #nearly-spent b"))
      == ["vera", "9 h of 12 h, for 2 groups", "3 h left"]
    expect tab.texts(css("#thin-skills span, #thin-skills a"))
      == ["First aid", "vera", "Nearly spent", "Gardening", "walt"]

    tab.click("Next month")
    expect tab.is_visible("Nobody is close to their limit.")
    tab.click("Previous month")
    tab.click("All volunteers")
    expect tab.texts(css("tbody td:nth-child(3), tbody td:nth-child(4), tbody td:nth-child(5)"))
      == ["3 h left", "12 h", "2", "5½ h left", "8 h", "1"]
  })
}

// Each skill's name, then its people, and then any warning.
fn thin_skills() -> List<Text> {
  signed_in("admin").open_tab("/desk").texts(css("#thin-skills span, #thin-skills a"))
}

test "someone who gives no hours doesn't hold a skill, but someone who is spent does"
    with scenarios, test_tabs {
  play(() => {
    (omar, walt) = (cast(hours: 20).omar, volunteer("walt", hours: 0))
    (_, first_aid) = (offers(walt, "Van driving"), offers(walt, "First aid", travel: 30))
    expect thin_skills() == ["First aid", "walt", "Nobody is giving hours", "Van driving", "vera"]
    expect names_listed(omar) == ["vera", "walt", "walt"]

    change_terms(walt, Terms { allowance: 3, phone: "555-0100" })
    expect asks(omar, first_aid, 9)
    expect thin_skills() == ["First aid", "walt", "Nearly spent"]
  })
}

test "the coordinator reads a diary, but can't accept or rest for anyone"
    with scenarios, test_tabs {
  play(() => {
    Cast { omar, van, .. } = cast()
    expect asks(omar, van, 9)
    tab = signed_in("admin").open_tab("/desk")
    tab.click("vera")
    expect tab.is_visible("7 h left of 10 h") and tab.is_visible("555-0100 · vera@example.com")
    expect tab.texts(css("#to-answer button")) == ["Decline"]
      and tab.is_disabled("Rest every Monday")
  })
}

test "the desk is closed to volunteers and organizers" with scenarios {
  play(() => {
    Cast { vera, omar, .. } = cast()
    id = signed_in("admin").send(Server.desk.overview(none)).loads[0].id
    for client in [vera, omar] {
      expect client.send(Server.desk.overview(none)) fails e and e.kind is :forbidden
      expect client.send(Server.desk.volunteer_file(id, none)) fails e and e.kind is :forbidden
    }
  })
}

test "a declined request counts as being asked, but not as helping a group"
    with scenarios, test_tabs {
  play(() => {
    (Cast { vera, omar, van }, _) = (cast(hours: 5), volunteer("walt"))
    expect asks(omar, van, 9)
    vera.send(acting(first_request(omar), :decline))
    wait(3h + 1m)

    tab = signed_in("admin").open_tab("/desk?show=volunteers")
    expect tab.texts(css("tbody td:nth-child(5), tbody td:nth-child(6)"))
      == ["0", "3 hours ago", "0", "Never"]
  })
}
