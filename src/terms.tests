import test_tabs { css }
import server/scenarios
import ./main { play }
import ./helpers/users { joined, volunteer }

test "a member signs up as a volunteer, after a mistake in each field" with scenarios, test_tabs {
  play(() => {
    vera = joined("vera")
    tab = vera.open_tab("/")
    tab.click("Become a volunteer")
    tab.type("Hours a month", "900")
    tab.type("Phone", "ask me")
    tab.click("Sign me up")
    expect tab.is_visible("Choose a whole number of hours, from 0 to 200.")
    expect tab.is_visible("Enter a phone number with at least 7 digits.")

    tab.type("Hours a month", "9")
    tab.type("Phone", "555-0142")
    tab.click("Sign me up")
    expect tab.address() == "/entries"
    expect vera.send(Server.terms.mine()) == Terms { allowance: 9, phone: "555-0142" }
  })
}

test "a volunteer changes their allowance, but can't sign up twice" with scenarios, test_tabs {
  play(() => {
    vera = volunteer("vera", hours: 10)
    tab = vera.open_tab("/volunteer")
    expect tab.value("Hours a month") == "10"
    tab.type("Hours a month", "6")
    tab.click("Save")

    expect vera.send(Server.terms.sign_up(Terms { allowance: 1, phone: "555-0100" })) fails e
      and e.message == "You've already signed up as a volunteer."
    expect vera.send(Server.terms.mine())?.allowance == 6
  })
}

test "both forms say how long a group has the contact details" with scenarios, test_tabs {
  play(() => {
    vera = if each(true, false) { joined("vera") } else { volunteer("vera") }
    expect vera.open_tab("/volunteer").texts(css(".hint")).last()
      == "A group has this and your email address from when you accept its request until a week after the job."
  })
}

// tries.tests shows an organizer doing it.
test "both forms say that an allowance can be worked out" with scenarios, test_tabs {
  play(() => {
    vera = if each(true, false) { joined("vera") } else { volunteer("vera") }
    tab = vera.open_tab("/volunteer")
    expect not tab.screen().contains("Only you")
    expect tab.has_text(
      css("form"),
      "Organizers are never shown it, but an organizer who keeps asking could work it out.",
    )
  })
}
