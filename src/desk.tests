import test_tabs { css }
import server/scenarios { TestClient, wait }
import ./entries
import ./entry { Offer }
import ./main { play }
import ./terms { Terms }
import ./helpers/readings { first_request, names_listed }
import ./helpers/steps { acting, asks }
import ./helpers/users {
  approved_organizer, change_terms, offers, set_disabled, signed_in, van_driver, volunteer,
}

test "the coordinator sees who is nearly spent, and which skills rest on one person"
    with scenarios, test_tabs {
  play(() => {
    (vera, omar) = (van_driver("vera", hours: 12), approved_organizer("omar"))
    walt = volunteer("walt", hours: 8)
    _ = (offers(vera.client, "First aid"), offers(walt, "Gardening"))
    expect asks(omar, offers(walt, "Van driving"), 9)
    expect asks(omar, vera.van, 9)
      and asks(omar, vera.van, 10)
      and asks(approved_organizer("pia", "Scouts"), vera.van, 11)

    tab = signed_in("admin").open_tab("/desk")
    expect tab.texts(css("#nearly-spent a, #nearly-spent small, #nearly-spent b"))
      == ["vera", "9 h of 12 h, for 2 groups", "3 h left"]
    expect tab.texts(css("#thin-skills span, #thin-skills a"))
      == ["First aid", "vera", "Nearly spent", "Gardening", "walt"]

    tab.click("Next month")
    expect tab.is_visible("Nobody is close to their limit.")
    tab.click("Previous month")
    tab.click("All volunteers")
    expect tab.texts(css("tbody td:nth-child(3), tbody td:nth-child(4), tbody td:nth-child(5)"))
      == ["3 h left", "12 h", "2", "5½ h left", "8 h", "1"]
  })
}

// Each skill's name, then its people, and then any warning.
fn thin_skills() -> List<Text> {
  signed_in("admin").open_tab("/desk").texts(css("#thin-skills span, #thin-skills a"))
}

test "someone who gives no hours doesn't hold a skill, but someone who is spent does"
    with scenarios, test_tabs {
  play(() => {
    (_, omar, walt) = (van_driver("vera"), approved_organizer("omar"), volunteer("walt", hours: 0))
    (_, first_aid) = (offers(walt, "Van driving"), offers(walt, "First aid", travel: 30))
    expect thin_skills() == ["First aid", "walt", "Nobody is giving hours", "Van driving", "vera"]
    expect names_listed(omar) == ["vera", "walt", "walt"]

    _ = change_terms(walt, Terms { allowance: 3, phone: "555-0100" })
    expect asks(omar, first_aid, 9, heading: "First aid")
    expect thin_skills() == ["First aid", "walt", "Nearly spent"]
  })
}

// Someone who has `stopped` took a request, and then lowered their allowance to 0.
type Giving = free | spent | never_gave | stopped | disabled

// These are in the order of the alphabet, as the desk's are.
table Craft | title: Str {
  first_aid | "First aid"
  gardening | "Gardening"
  van       | "Van driving"
}

data Neighbor { giving: Giving, listed: List<Craft> }

// Each also has an entry that isn't listed, under every other heading.
fn move_in(name: Str, neighbor: Neighbor, omar: TestClient) {
  client = volunteer(name, hours: if neighbor.giving is :never_gave { 0 } else { 3 })
  var last_listed: (Text, Craft)? = none
  for craft in Craft.all {
    is_listed = neighbor.listed.has(craft)
    offer = Offer { skill: craft.title, description: "Glad to help.", travel: 30, is_listed }
    id = client.send(Server.entries.add(offer))
    if is_listed { last_listed = (id, craft) }
  }

  if neighbor.giving is :spent | :stopped and last_listed is some((id, craft)) {
    expect asks(omar, id, 9, heading: craft.title)
  }

  if neighbor.giving is :stopped {
    _ = change_terms(client, Terms { allowance: 0, phone: "555-0100" })
  }

  if neighbor.giving is :disabled { set_disabled(name, true) }
}

test "the desk lists each skill that has at most one person giving hours"
    with scenarios, test_tabs {
  set_time_limit(5m)
  people = [
    ("abe", Neighbor { giving: each(Giving.all), listed: [:first_aid, :van] }),
    ("bea", Neighbor { giving: each(Giving.all), listed: [:gardening, :van] }),
    ("cal", Neighbor { giving: each(Giving.all), listed: [:van] }),
  ]

  play(() => {
    omar = approved_organizer("omar")
    for (name, neighbor) in people { move_in(name, neighbor, omar) }

    var on_nobody = List<Text>(), on_one = List<Text>()
    for craft in Craft.all {
      listed = people.filter(it => it.1.listed.has(craft) and it.1.giving is not :disabled)
      match listed.filter(it => it.1.giving is :free | :spent) {
        [] if not listed.is_empty() => {
          on_nobody.push(craft.title)
          for (name, _) in listed { on_nobody.push(name) }
          on_nobody.push("Nobody is giving hours")
        }
        [(name, only)] => {
          on_one.push(craft.title)
          on_one.push(name)
          if only.giving is :spent { on_one.push("Nearly spent") }
        }
        else => {}
      }
    }

    expect thin_skills() == on_nobody + on_one
  })
}

test "the coordinator reads a diary, but can't accept or rest for anyone"
    with scenarios, test_tabs {
  play(() => {
    (vera, omar) = (van_driver("vera", hours: 10), approved_organizer("omar"))
    expect asks(omar, vera.van, 9)
    tab = signed_in("admin").open_tab("/desk")
    tab.click("vera")
    expect tab.is_visible("7 h left of 10 h") and tab.is_visible("555-0100 · vera@example.com")
    expect tab.texts(css("#to-answer button")) == ["Decline"]
      and tab.is_disabled("Rest every Monday")
  })
}

test "the desk is closed to volunteers and organizers" with scenarios {
  play(() => {
    (vera, omar) = (van_driver("vera"), approved_organizer("omar"))
    id = signed_in("admin").send(Server.desk.overview(none)).loads[0].id
    for client in [vera.client, omar] {
      expect client.send(Server.desk.overview(none)) fails e and e.kind is :forbidden
      expect client.send(Server.desk.volunteer_file(id, none)) fails e and e.kind is :forbidden
    }
  })
}

test "a declined request counts as being asked, but not as helping a group"
    with scenarios, test_tabs {
  play(() => {
    (vera, omar) = (van_driver("vera", hours: 5), approved_organizer("omar"))
    _ = volunteer("walt")
    expect asks(omar, vera.van, 9)
    vera.client.send(acting(first_request(omar), :decline))
    wait(3h + 1m)

    tab = signed_in("admin").open_tab("/desk?show=volunteers")
    expect tab.texts(css("tbody td:nth-child(5), tbody td:nth-child(6)"))
      == ["0", "3 hours ago", "0", "Never"]
  })
}
