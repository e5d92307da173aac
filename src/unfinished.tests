// What a phone keeps of an interview that hasn't been saved, and for whom.
import test_tabs { BrowserTab, css, open_blank_tab, open_tab }
import server/scenarios { anonymous, checkpoint, wait }
import ./account { coordinator, mailed_code, sign_in_by_form }
import ./people { id_of }
import ./campaign { Campaign, add_household, draw, look, play_campaign, try_enough, wait_until }
import ./interview_form {
  answer_button, answer_questions, choices, comment, consent, expect_coordinator_reads,
  expect_empty, expect_filled_in, expect_saves, fill_in, holds, interview_at,
}
import ./interviews { interview }
import ./outcomes { as_seen, decline, give_up }
import ./reset
import ./areas

with scenarios, test_tabs

// Every tab here is on the same phone.
fn sign_in_at(address: Str, name: Str = "Asha") -> BrowserTab {
  tab = open_tab(address)
  sign_in_by_form(tab, name, "a-password")
  tab
}

// ## When a session ends

test "an interview outlasts the 30 days of a session, and only its volunteer is shown it" {
  is_lent = each(false, true)
  play_campaign((Campaign { asha, b14, .. }) => {
    var tab = sign_in_at("/visits")
    wait_until(31, "14:00")
    _ = draw(asha, b14)
    tab.visit(interview_at(b14))
    fill_in(tab)
    tab.close()

    wait(1h)
    if is_lent {
      tab = sign_in_at(interview_at(b14), "Ravi")
      expect_empty(tab)
      tab.click("Sign out")
      tab.close()
    }

    tab = sign_in_at(interview_at(b14))
    expect_filled_in(tab)
    expect_saves(tab, b14)
  })
}

test "an interview outlasts a change of password on another device" {
  play_campaign((Campaign { asha, b14, .. }) => {
    _ = draw(asha, b14)
    tab = sign_in_at(interview_at(b14))
    fill_in(tab)
    asha.send(Server.account.change_password("a-password", "another-password"))
    tab.reload()
    sign_in_by_form(tab, "Asha", "another-password")
    expect_filled_in(tab)
    expect_saves(tab, b14)
  })
}

type SessionEnd = expired | password_changed | password_reset | disabled

// Asha's password is the same afterwards.
fn end_session(started: Campaign, how: SessionEnd) {
  match how {
    :expired => wait(2m)
    :password_changed =>
      started.asha.send(Server.account.change_password("a-password", "a-password"))
    :password_reset => {
      since = checkpoint()
      anonymous().send(Server.reset.send_link("Asha@example.com"))
      mail = open_tab("/reset#{mailed_code("Asha", since)}")
      mail.type("Password", "a-password")
      mail.click("Set password")
      mail.click("Sign in with it")
      mail.close()
    }
    :disabled => for is_disabled in [true, false] {
      started.office.send(Server.people.set_disabled(id_of(started.office, "Asha"), is_disabled))
    }
  }

  wait(1m)
}

// What's done on the phone before anyone signs in.
type Meanwhile = nothing | reload | reopen | forgot_password

test "however a session ends, its interview waits for its volunteer, and nobody else sees it" {
  (how, meanwhile, is_lent) = (each(SessionEnd.all), each(Meanwhile.all), each(false, true))
  play_campaign(started => {
    _ = draw(started.asha, started.b14)
    address = interview_at(started.b14)
    sign_in_at("/visits").close()
    if how is :expired { wait(24h * 30 - 2m, jumps: 10) }
    var tab = open_tab(address)
    fill_in(tab)
    end_session(started, how)
    match meanwhile {
      :nothing => {}
      :reload => tab.reload()
      :reopen => {
        tab.close()
        tab = open_tab(address)
      }
      :forgot_password => {
        tab.click("Forgot your password?")
        tab.visit(address)
      }
    }

    expect not tab.screen().contains(comment) and not tab.is_visible(css("textarea"))
    if is_lent {
      sign_in_by_form(tab, "Ravi", "a-password")
      for screen in ["/visits", "/households", "/households/{started.b14}", address] {
        tab.visit(screen)
        expect not tab.screen().contains(comment)
      }

      expect_empty(tab)
      fill_in(tab, "Ravi's own")
      tab.click("Sign out")
    }

    sign_in_by_form(tab, "Asha", "a-password")
    tab.visit(address)
    expect_filled_in(tab)
    expect_saves(tab, started.b14)
  })
}

test "an interview that nobody has opened for six months is erased" {
  days = each(175, 190)
  play_campaign((Campaign { asha, b14, .. }) => {
    _ = draw(asha, b14)
    var tab = sign_in_at(interview_at(b14))
    fill_in(tab)
    tab.close()
    wait(24h * days, jumps: 10)
    tab = sign_in_at(interview_at(b14))
    if days == 175 { expect_filled_in(tab) } else { expect_empty(tab) }
  })
}

// ## Discarding and signing out

test "discarding an interview erases it, and leaves next door's" {
  play_campaign((Campaign { asha, okhla, b14, .. }) => {
    b15 = add_household(asha, okhla, "B-15")
    _ = (draw(asha, b14), draw(asha, b15))
    var tab = sign_in_at(interview_at(b14))
    fill_in(tab)
    tab.visit(interview_at(b15))
    fill_in(tab, "Next door")
    tab.close()

    wait(1h)
    tab = open_tab(interview_at(b14))
    expect_filled_in(tab)
    tab.click("Discard")
    expect_empty(tab)
    tab.reload()
    expect_empty(tab)
    expect holds(tab, "Next door")
  })
}

// What has become of a filled-in interview.
type Whereabouts =
  | on_screen
  | ready_to_save
  | left
  | reloaded
  | in_another_tab
  | in_a_closed_tab
  | in_two_tabs
  | being_saved
  | being_saved_in_another_tab
  | closed_while_saving
  | failed_to_save

// Fills in the interview, and returns the tab that she goes on in.
fn begin_interview(id: Str, whereabouts: Whereabouts) -> BrowserTab {
  tab = sign_in_at(interview_at(id))
  fill_in(tab)
  expect holds(tab, comment)
  if whereabouts is :being_saved | :being_saved_in_another_tab | :closed_while_saving
      | :failed_to_save {
    tab.click(consent())
    tab.set_network(:lost_request(1000), only: "POST /_calls/interviews/save")
    tab.click("Save answers")
  }

  match whereabouts {
    :on_screen | :being_saved => {}
    :ready_to_save => tab.click(consent())
    :left => tab.click("← B-14")
    :reloaded => tab.reload()
    :in_another_tab | :being_saved_in_another_tab => return open_tab("/households/{id}")
    :in_a_closed_tab | :closed_while_saving => {
      tab.close()
      return open_tab("/households/{id}")
    }
    :in_two_tabs => fill_in(open_tab(interview_at(id)))
    :failed_to_save => wait(2m)
  }

  tab
}

test "signing out erases an interview, wherever it is, even with no signal" {
  set_time_limit(2m)
  (whereabouts, afterwards) = (each(Whereabouts.all), each("wait", "no signal", "close"))
  play_campaign((Campaign { asha, b14, .. }) => {
    _ = draw(asha, b14)
    tab = begin_interview(b14, whereabouts)
    if afterwards == "no signal" { tab.set_network(:offline) }
    tab.click("Sign out")
    if afterwards == "close" { tab.close() }
    wait(2m)

    again = open_blank_tab()
    again.set_network(:ok)
    again.visit("/visits")
    sign_in_by_form(again, "Asha", "a-password")
    expect not holds(again, comment)
    again.visit(interview_at(b14))
    expect_empty(again)
  })
}

test "signing out erases every unfinished interview" {
  play_campaign((Campaign { asha, okhla, b14, .. }) => {
    (ids, tab) = ([b14, add_household(asha, okhla, "B-15")], sign_in_at("/visits"))
    for id in ids {
      _ = draw(asha, id)
      tab.visit(interview_at(id))
      fill_in(tab)
    }

    tab.click("Visits")
    tab.click("Sign out")
    sign_in_by_form(tab, "Asha", "a-password")
    expect not holds(tab, comment)
    for id in ids {
      tab.visit(interview_at(id))
      expect_empty(tab)
    }
  })
}

test "wherever an interview is when its session ends, it's kept, and hidden from a teammate" {
  set_time_limit(2m)
  whereabouts = each(Whereabouts.all)
  play_campaign(started => {
    _ = draw(started.asha, started.b14)
    tab = begin_interview(started.b14, whereabouts)
    end_session(started, :password_changed)
    tab.set_network(:ok)
    wait(1m)
    expect not tab.screen().contains(comment)

    lent = sign_in_at(interview_at(started.b14), "Ravi")
    expect_empty(lent)
    expect not tab.screen().contains(comment)
    lent.click("Sign out")
    sign_in_by_form(lent, "Asha", "a-password")
    expect holds(lent, comment)
  })
}

// ## When a household declines or answers

type Outcome = declined | answered

fn close_as(started: Campaign, outcome: Outcome) {
  match outcome {
    :declined => decline(started.ravi, started.b14)
    :answered => interview(started.ravi, started.b14)
  }
}

fn reopen(started: Campaign, outcome: Outcome) {
  Campaign { office, b14, .. } = started
  if outcome is :answered { office.send(Server.interviews.erase(as_seen(office, b14))) }
  office.send(Server.outcomes.reopen(as_seen(office, b14)))
}

test "a phone keeps an interview only until its volunteer, or a teammate, closes the household" {
  (outcome, is_by_teammate) = (each(Outcome.all), each(false, true))
  play_campaign(started => {
    _ = draw(started.asha, started.b14)
    tab = begin_interview(started.b14, :ready_to_save)
    wait(5s)
    expect holds(tab, comment)

    if is_by_teammate {
      close_as(started, outcome)
      tab.click("← B-14")
    } else if outcome is :answered {
      tab.click("Save answers")
    } else {
      tab.click("← B-14")
      tab.click("They declined")
      tab.click("Close it")
    }

    wait(5s)
    expect not holds(tab, comment)
  })
}

test "answers go when the interview screen says that a teammate has closed the household" {
  outcome = each(Outcome.all)
  play_campaign(started => {
    Campaign { asha, okhla, b14, .. } = started
    b15 = add_household(asha, okhla, "B-15")
    _ = (draw(asha, b14), draw(asha, b15))
    tab = sign_in_at(interview_at(b15))
    fill_in(tab, "Next door")
    tab.visit(interview_at(b14))
    fill_in(tab)

    close_as(started, outcome)
    wait(5s)
    expect tab.has_text(css(".interview .alert"), "This household has been")
    tab.click("Visits")
    expect not holds(tab, comment) and not tab.screen().contains(comment)

    reopen(started, outcome)
    tab.visit(interview_at(b14))
    expect_empty(tab)
    tab.visit(interview_at(b15))
    expect_filled_in(tab, "Next door")
  })
}

test "once either screen says that a household has declined or answered, its answers are gone" {
  set_time_limit(2m)
  (whereabouts, outcome, screen) =
    (each(Whereabouts.all), each(Outcome.all), each("/interview", ""))
  play_campaign(started => {
    _ = draw(started.asha, started.b14)
    tab = begin_interview(started.b14, whereabouts)
    close_as(started, outcome)
    tab.set_network(:ok)
    address: Text = "/households/{started.b14}{screen}"
    if tab.address() != address { tab.visit(address) }
    wait(15s)
    expect tab.is_visible(css(".interview > .alert, .outcome"))
    expect not holds(tab, comment) and not tab.screen().contains(comment)

    reopen(started, outcome)
    wait(5s)
    if screen.is_empty() { tab.click("Start the interview") }
    expect_empty(tab)
  })
}

test "answers stay when their household is closed as unreachable" {
  play_campaign((Campaign { asha, ravi, b14, .. }) => {
    _ = draw(asha, b14)
    try_enough(ravi, b14)
    tab = sign_in_at(interview_at(b14))
    fill_in(tab)
    give_up(ravi, b14)
    wait(5s)
    tab.click("← B-14")
    tab.click("Interview them after all")
    expect_filled_in(tab)
    expect_saves(tab, b14)
  })
}

test "answers that are given after a reopening aren't erased by going back to an earlier screen" {
  screen = each("/interview", "")
  play_campaign(started => {
    _ = draw(started.asha, started.b14)
    close_as(started, :declined)
    tab = sign_in_at("/households/{started.b14}{screen}")
    tab.click("Households")
    reopen(started, :declined)
    wait(5s)
    tab.click("B-14")
    tab.click("Start the interview")
    fill_in(tab)
    for _ in 0..3 { tab.back() }
    wait(5s)
    tab.visit(interview_at(started.b14))
    expect_filled_in(tab)
  })
}

// ## Interruptions, and consent after them

test "consent is asked for again after a reload or Back, but not after a change of language" {
  play_campaign((Campaign { asha, b14, .. }) => {
    _ = draw(asha, b14)
    tab = sign_in_at(interview_at(b14))
    fill_in(tab)
    tab.click(consent())
    tab.click("Hindi")
    tab.click("English")
    expect tab.is_checked(consent())

    tab.reload()
    expect_filled_in(tab)
    expect not tab.is_checked(consent())
    tab.click("Save answers")
    expect look(asha, b14).standing.status is :open

    tab.click(consent())
    tab.click("← B-14")
    tab.back()
    expect_saves(tab, b14)
    expect tab.texts(css(".outcome h2")) == ["Interviewed"]
  })
}

// What can happen on a phone in the middle of an interview. All but the first are ways to come to
// its screen again.
type Interruption =
  | switch_language
  | reload
  | next_morning
  | back
  | back_from_household
  | back_from_another_page
  | forward
  | link
  | address
  | new_tab
  | signing_in_again

// Consent is ticked beforehand, and only a change of language may leave it so.
fn interrupt(edit tab: BrowserTab, started: Campaign, interruption: Interruption) {
  expect tab.is_checked(consent())
  match interruption {
    :switch_language => tab.click(css(".segmented [aria-pressed=false]"))
    :reload => tab.reload()
    :next_morning => {
      tab.hide()
      wait_until(2, "10:00")
      tab.show()
      tab.reload()
    }
    :back => {
      tab.click("Visits")
      tab.back()
    }
    :back_from_household => {
      tab.click("← B-14")
      tab.back()
    }
    :back_from_another_page => {
      tab.visit("/visits")
      tab.back()
    }
    :forward => {
      tab.back()
      tab.forward()
    }
    :link => {
      tab.click("← B-14")
      tab.click("Start the interview")
    }
    :address => tab.visit(interview_at(started.b14))
    :new_tab => {
      tab.close()
      tab = open_tab(interview_at(started.b14))
    }
    :signing_in_again => {
      end_session(started, :password_changed)
      sign_in_by_form(tab, "Asha", "a-password")
    }
  }

  expect tab.is_checked(consent()) == (interruption is :switch_language)
}

test "the box is empty by every route to the interview screen, and the answers stay" {
  route = each(Interruption.all.filter(it => it is not :switch_language))
  has_failed = each(false, true)
  play_campaign(started => {
    _ = draw(started.asha, started.b14)
    var tab = sign_in_at("/households/{started.b14}")
    tab.click("Start the interview")
    tab.click(consent())
    fill_in(tab)
    if has_failed {
      tab.set_network(:offline)
      tab.click("Save answers")
      wait(1m)
      tab.set_network(:ok)
      wait(10s)
    }

    interrupt(edit tab, started, route)
    wait(5s)
    expect not tab.screen().contains("You had typed")
    expect_filled_in(tab)
    expect_saves(tab, started.b14)
  })
}

// These can happen again and again, in any order.
const everyday: List<Interruption> = [
  :switch_language, :reload, :back_from_household, :link, :new_tab,
]

// The same things happen after each answer.
fn expect_answers_survive(interruptions: [Interruption]) {
  play_campaign(started => {
    _ = draw(started.asha, started.b14)
    var tab = sign_in_at(interview_at(started.b14))
    for position in 0..choices.size {
      tab.click(answer_button(position))
      if position == 4 { tab.type(css("textarea"), "धूल") }
      for interruption in interruptions {
        if not tab.is_checked(consent()) { tab.click(consent()) }
        interrupt(edit tab, started, interruption)
      }
    }

    if not tab.is_checked(consent()) { tab.click(consent()) }
    tab.click("Save answers")
    expect_coordinator_reads(started.b14, "धूल")
  })
}

test "what a resident said is what's saved, after each kind of interruption" {
  expect_answers_survive([each(everyday)])
}

test "what a resident said in Hindi is what's saved, after a reload" {
  expect_answers_survive([:reload, :switch_language])
}

type EverydayPosition = Int where 0 <= it < everyday.size
type EverydayPositions = List<EverydayPosition> where it.size <= 3

test "what a resident said is what's saved, after any interruptions" (picks: EverydayPositions) {
  set_time_limit(2m)
  expect_answers_survive(picks.map(position => everyday[position]))
}

test "answers stay in the form while there's no signal, and through a reload" {
  play_campaign((Campaign { asha, b14, .. }) => {
    _ = draw(asha, b14)
    tab = sign_in_at(interview_at(b14))
    answer_questions(tab)
    tab.reload()
    tab.click(consent())
    tab.set_network(:offline)
    tab.click("Save answers")
    wait(2m)
    tab.set_network(:ok)
    wait(1m)
    tab.click("Save answers")
    expect_coordinator_reads(b14, "")
  })
}

test "an unfinished interview stays with its household, and consent is asked for again" {
  play_campaign((Campaign { asha, okhla, b14, .. }) => {
    b15 = add_household(asha, okhla, "B-15")
    _ = (draw(asha, b14), draw(asha, b15))
    tab = sign_in_at(interview_at(b14))
    tab.click(consent())
    answer_questions(tab)
    tab.visit(interview_at(b15))
    expect_empty(tab)

    decline(asha, b15)
    tab.visit("/households/{b15}")
    tab.visit(interview_at(b14))
    expect_filled_in(tab, "")
    expect not tab.is_checked(consent())
  })
}

test "an interview waits for a volunteer who is taken off the team and put back" {
  play_campaign((Campaign { office, ravi, ravi_id, okhla, b14, .. }) => {
    _ = draw(ravi, b14)
    tab = sign_in_at(interview_at(b14), "Ravi")
    fill_in(tab)
    tab.click(consent())
    office.send(Server.areas.set_member(okhla, ravi_id, false))
    tab.reload()
    expect tab.is_visible("That household has been removed, or isn't in one of your areas.")

    office.send(Server.areas.set_member(okhla, ravi_id, true))
    tab.reload()
    expect_filled_in(tab)
    expect not tab.is_checked(consent())
  })
}
