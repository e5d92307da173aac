// What a phone keeps of an interview that hasn't been saved, and for whom.
import test_tabs { BrowserTab, css, open_tab }
import server/scenarios { wait }
import ./account { sign_in_by_form, signed_in }
import ./campaign { Campaign, add_household, draw, look, play_campaign, wait_until }
import ./interviews { choices, choose, holds }

with scenarios, test_tabs

const comment = "The dump burns"

fn consent() -> Text { css("[name=has_agreed]") }

fn interview_at(id: Str) -> Text { "/households/{id}/interview" }

// Every tab here is on the same phone.
fn sign_in_at(address: Str, name: Str = "Asha") -> BrowserTab {
  tab = open_tab(address)
  sign_in_by_form(tab, name, "a-password")
  tab
}

fn fill_in(tab: BrowserTab, said: Str = comment) {
  choose(tab, choices)
  tab.type(css("textarea"), said)
  wait(5s)
}

fn expect_filled_in(tab: BrowserTab, said: Str = comment) {
  for i, choice in choices {
    expect tab.is_checked(css("input[name='answers[{i}].choice'][value={choice}]"))
  }

  expect tab.value(css("textarea")) == said
}

fn expect_empty(tab: BrowserTab) {
  expect tab.count(css("input:checked")) == 0 and tab.value(css("textarea")) == ""
  expect not tab.screen().contains(comment) and not holds(tab, comment)
}

// Ticks consent, saves, and has the coordinator read the answers.
fn expect_saves(tab: BrowserTab, id: Str) {
  expect not tab.is_checked(consent())
  tab.click(consent())
  tab.click("Save answers")
  saved = signed_in("admin").send(Server.interviews.response(id)) else panic("nothing was saved")
  expect saved.answers.map(answer => answer.choice.name) == choices and saved.comment == comment
}

// ## When a session ends

test "an interview outlasts the 30 days of a session, and only its volunteer is shown it" {
  is_lent = each(false, true)
  play_campaign((Campaign { asha, b14, .. }) => {
    var tab = sign_in_at("/visits")
    wait_until(31, "14:00")
    _ = draw(asha, b14)
    tab.visit(interview_at(b14))
    fill_in(tab)
    tab.close()

    wait(1h)
    if is_lent {
      tab = sign_in_at(interview_at(b14), "Ravi")
      expect_empty(tab)
      tab.click("Sign out")
      tab.close()
    }

    tab = sign_in_at(interview_at(b14))
    expect_filled_in(tab)
    expect_saves(tab, b14)
  })
}

test "an interview outlasts a change of password on another device" {
  play_campaign((Campaign { asha, b14, .. }) => {
    _ = draw(asha, b14)
    tab = sign_in_at(interview_at(b14))
    fill_in(tab)
    asha.send(Server.account.change_password("a-password", "another-password"))
    tab.reload()
    sign_in_by_form(tab, "Asha", "another-password")
    expect_filled_in(tab)
    expect_saves(tab, b14)
  })
}

test "signing out erases every unfinished interview" {
  play_campaign((Campaign { asha, okhla, b14, .. }) => {
    (ids, tab) = ([b14, add_household(asha, okhla, "B-15")], sign_in_at("/visits"))
    for id in ids {
      _ = draw(asha, id)
      tab.visit(interview_at(id))
      fill_in(tab)
    }

    tab.click("Visits")
    tab.click("Sign out")
    sign_in_by_form(tab, "Asha", "a-password")
    expect not holds(tab, comment)
    for id in ids {
      tab.visit(interview_at(id))
      expect_empty(tab)
    }
  })
}
