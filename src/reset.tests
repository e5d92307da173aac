import tasks
import test_tabs { open_tab }
import server/scenarios { anonymous, checkpoint, consistently, wait }
import ./account { coordinator, mailed_code, sign_in_by_form }
import ./main { play }
import ./people { id_of, invited }

test "a mailed link replaces a forgotten password, and works once" with scenarios, test_tabs {
  play(() => {
    (old_session, tab, since) = (invited("ann").0, open_tab("/"), checkpoint())
    tab.click("Forgot your password?")
    tab.type("Email", "ann@example.com")
    tab.click("Send a link")
    code = mailed_code("ann", since)

    tab.visit("/reset#{code}")
    tab.type("Password", "another-password")
    tab.click("Set password")
    tab.click("Sign in with it")
    sign_in_by_form(tab, "ann", "another-password")
    expect tab.is_visible("Sign out")
    expect old_session.send(Server.account.me()) fails e and e.kind is :signed_out
    expect anonymous().send(Server.reset.set_password(code, "a-third-password")) fails _
  })
}

// Invites Ann, and returns the code that she's mailed.
fn invitation() -> Text {
  since = checkpoint()
  coordinator().send(Server.people.invite("ann", "ann@example.com", :volunteer))
  mailed_code("ann", since)
}

fn can_sign_in(password: Str) -> Bool {
  anonymous().post_call(Server.account.sign_in("ann@example.com", Text(password))).status() == 200
}

test "someone who wasn't invited gets no link, and can't make one up" with scenarios {
  play(() => {
    (code, since) = (invitation(), checkpoint())
    anonymous().send(Server.reset.send_link("mal@example.com"))
    expect consistently(30s, () => since.outgoing_calls("MAIL mal@example.com").is_empty())

    for guess in ["", code[1..], "{code}0"] {
      expect anonymous().send(Server.reset.set_password(Text(guess), "a-password")) fails e
        and e.kind is :invalid
    }

    expect not can_sign_in("a-password")
  })
}

test "an invitation ends when it's withdrawn or its account is disabled, or after a week"
    with scenarios {
  ending = each("withdrawn", "disabled", "too old", "none")
  play(() => {
    (code, office) = (invitation(), coordinator())
    match ending {
      "withdrawn" => office.send(Server.people.withdraw(id_of(office, "ann")))
      "disabled" => office.send(Server.people.set_disabled(id_of(office, "ann"), true))
      "too old" => wait(24h * 7 + 1m, jumps: 10)
      else => wait(24h * 7 - 1h, jumps: 10)
    }

    reply = anonymous().post_call(Server.reset.set_password(code, "a-password"))
    expect reply.status() == if ending == "none" { 200 } else { 400 }
    expect can_sign_in("a-password") == (ending == "none")
  })
}

test "of two people who use one link together, just one chooses the password" with scenarios {
  play(() => {
    (code, passwords) = (invitation(), ["first-password", "second-password"])
    simulate(only: [], () => {
      replies = tasks.map_index(
        2,
        i => anonymous().post_call(Server.reset.set_password(code, passwords[i])),
      )
      expect replies.map(reply => reply.status()).sorted() == [200, 400]
      for i, reply in replies { expect can_sign_in(passwords[i]) == (reply.status() == 200) }
    })
  })
}
