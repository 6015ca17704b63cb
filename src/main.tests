// Scenes run the real main on a simulated network, disk and clock.
import test_tabs { css, open_tab }
import server/scenarios { checkpoint }
import ./helpers/forms { sign_in_by_form }
import ./helpers/mailboxes { mailed_code }
import ./helpers/users { joined }  // so that stet eval has it

// Starts the server and runs a scene. Put any settings that the server needs here, as in "LIMIT=5".
pub fn play(scene: fn()) {
  settings: [Str] = [
    "ADMIN_EMAIL=admin@example.com",
    "ADMIN_PASSWORD=a-password",
    "SMTP={scenarios.mail_relay_address("smtp")}",
    "MAIL_FROM=app@example.com",
    "SITE_URL=https://app.example",
  ]

  scenarios.run(main, settings: settings, scene)
}

// Keep this and the steps under "Trying it" the same.
test "README.md's example ends with an accepted request that holds its hours"
    with scenarios, test_tabs {
  play(() => {
    first = open_tab("/")
    sign_in_by_form(first, "admin", "a-password")
    first.click("Your account")
    first.click("Find help for a group")
    first.type("Group", "Food Bank")
    first.type("Phone", "555-0199")
    first.click("Apply")
    first.click("Desk")
    first.click("Approve Admin")

    (vera, since) = (open_tab("/", browser: "private"), checkpoint())
    vera.click("Create an account")
    vera.type("Email", "vera@example.com")
    vera.type("Name", "Vera")
    vera.type("Password", "another-long-password")
    vera.click("Join")
    vera.type("Code", mailed_code("vera", since))
    vera.click("Join")

    vera.click("Become a volunteer")
    vera.type("Hours a month", "10")
    vera.type("Phone", "555-0100")
    vera.click("Sign me up")
    vera.click("Add an entry")
    vera.type("Skill", "Van driving")
    vera.type("What you offer", "I have my own van.")
    vera.type("Travel time", "30")
    vera.click("Save")

    first.click("Directory")
    first.click("Request Vera for Van driving")
    first.type("Date", "2027-03-02")
    first.type("Where", "The hall")
    first.type("What needs doing", "Move boxes")
    first.click("Send request")

    vera.click("Diary")
    vera.click("Accept Van driving on Tue, Mar 2")
    expect vera.texts(css(".hours-left, #booked .held"))
      == ["Holds 3 h, travel included", "7 h left of 10 h"]
    first.click("Requests")
    expect first.texts(css("#booked a")) == ["555-0100", "vera@example.com"]
  })
}
