import test_tabs { css, open_tab }
import server/scenarios { anonymous, checkpoint }
import ./main { play }
import ./helpers/forms { sign_in_by_form }
import ./helpers/mailboxes { mailed_code }
import ./helpers/users { approved_organizer, joined, post_join, signed_in, van_driver }

test "signing in takes the right password, which its owner can change" with scenarios, test_tabs {
  play(() => {
    (_, tab) = (joined("ann"), open_tab("/"))
    sign_in_by_form(tab, "ann", "a-wrong-one")
    expect tab.is_visible("Those details don't match an account.")
    sign_in_by_form(tab, "ann", "a-password")
    tab.visit("/account")
    tab.type("Current password", "a-password")
    tab.type("New password", "another-password")
    tab.click("Change password")
    expect tab.is_visible("Your password has been changed.")
  })
}

test "nobody joins without the code that was mailed to their address" with scenarios {
  play(() => {
    since = checkpoint()
    _ = post_join("ann", none)
    code = if anyone_may_join { mailed_code("ann", since) } else { "" }
    refusal = if anyone_may_join { "That code is wrong" } else { "You need an invitation" }
    expect post_join("bo", code).contains(refusal)
    expect anonymous().send(Server.account.sign_in("bo@example.com", "a-password")) fails _
  })
}

test "each kind of person starts at their own screen, and is offered only theirs"
    with scenarios, test_tabs {
  play(() => {
    (vera, omar) = (van_driver("vera"), approved_organizer("omar"))
    tabs =
      [vera.client, omar, signed_in("admin"), joined("new")].map(client => client.open_tab("/"))
    expect tabs.map(tab => tab.address()) == ["/diary", "/directory", "/desk", "/"]
    expect tabs.map(tab => tab.texts(css("nav a")).join(" "))
      == ["Diary Entries", "Directory Requests", "Desk Directory People", ""]
  })
}

test "someone changes their name" with scenarios, test_tabs {
  play(() => {
    admin = signed_in("admin")
    tab = admin.open_tab("/account")
    tab.type("Your name", "Cora Whitlock")
    tab.click("Change name")
    expect admin.send(Server.account.me()).name == "Cora Whitlock"
  })
}
