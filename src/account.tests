import test_tabs { open_tab }
import server/scenarios { anonymous, checkpoint, wait }
import ./testing/scenes { play }
import ./testing/users { invited, sign_in_by_form }

test "signing in takes the right password, which its owner can change" with scenarios, test_tabs {
  play(() => {
    (_, tab) = (invited("ann"), open_tab("/"))
    sign_in_by_form(tab, "ann", "a-wrong-one")
    expect tab.is_visible("Those details don't match an account.")
    sign_in_by_form(tab, "ann", "a-password")
    tab.visit("/account")
    tab.type("Current password", "a-password")
    tab.type("New password", "another-password")
    tab.click("Change password")
    expect tab.is_visible("Your password has been changed.")
  })
}

test "a stranger who tries to join is refused, and gets no mail and no account" with scenarios {
  play(() => {
    since = checkpoint()
    joining = Server.account.join(
      "Bo",
      "bo@example.com",
      "a-password",
      each(none, some(""), some("123456")),
    )
    expect anonymous().send(joining) fails e
      and e.kind is :forbidden
      and e.message == "You need an invitation to join."
    wait(20s)
    expect since.outgoing_calls("MAIL bo@example.com").is_empty()
    expect anonymous().send(Server.account.sign_in("bo@example.com", "a-password")) fails _
  })
}
