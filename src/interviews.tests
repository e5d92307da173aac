import tasks
import test_tabs { BrowserTab, TabStorageArea, css }
import server/scenarios { TestClient, wait }
import ../share/questions { Answer, Choice, Question }
import ./campaign { Campaign, add_household, draw, family, look, play_campaign, try_enough }
import ./outcomes { as_seen, decline, give_up }

with scenarios

// Names this source of smoke, and gives the first choice for every other question.
pub fn saying(source: Choice, comment: Note = "") -> Response {
  answers = Question.all.map(question => Answer {
    question,
    choice: if question is :source { source } else { question.choices()[0] },
  })

  Response { answers: Answers.of(answers) else never, comment }
}

// Interviews whoever was drawn, after drawing if need be.
pub fn interview(who: TestClient, id: Str, given: Response = saying(:traffic)) {
  person = look(who, id).drawn?.person else draw(who, id)
  who.send(Server.interviews.save(id, person, true, given))
}

test "nobody can answer before the draw, in place of who was drawn, or without agreeing" {
  play_campaign((Campaign { office, asha, b14, .. }) => {
    expect asha.send(Server.interviews.save(b14, "Dadi", true, saying(:dust))) fails e
      and e.message == "List the adults and draw one first."
    person = draw(asha, b14)
    for other in family.filter(nickname => nickname != person) {
      expect office.send(Server.interviews.save(b14, other, true, saying(:dust))) fails e
        and e.message.starts_with("Only {person} can answer")
    }

    expect asha.send(Server.interviews.save(b14, person, false, saying(:dust))) fails e
      and e.message == "{person} has to agree to take part."
    expect look(asha, b14).standing.status is :open
  })
}

test "of two interviews that are saved together, one is kept" {
  play_campaign((Campaign { office, asha, ravi, b14, .. }) => {
    (person, pair, given) = (draw(asha, b14), [copy asha, ravi], [saying(:dust), saying(:garbage)])
    replies = tasks.map_index(
      2,
      i => pair[i].post_call(Server.interviews.save(b14, person, true, given[i])),
    )
    second = replies.find_where(reply => reply.contains("already been interviewed"))
      else panic("both were saved")
    expect office.send(Server.interviews.response(b14)) == given[1 - second]
    expect office.send(Server.outcomes.reopen(as_seen(office, b14))) fails e
      and e.message.contains("can't be reopened")
  })
}

test "someone who was unreachable can still answer" with test_tabs {
  play_campaign((Campaign { asha, b14, .. }) => {
    _ = draw(asha, b14)
    try_enough(asha, b14)
    give_up(asha, b14)
    tab = asha.open_tab("/households/{b14}")
    tab.click("Interview them after all")
    expect tab.is_visible("Save answers")
    interview(asha, b14)
    expect look(asha, b14).standing.status is :interviewed
  })
}

test "someone who declined can't answer until a coordinator reopens their household" {
  play_campaign((Campaign { office, asha, b14, .. }) => {
    _ = draw(asha, b14)
    decline(asha, b14)
    expect interview(asha, b14) fails e and e.message.starts_with("This household has declined.")
    office.send(Server.outcomes.reopen(as_seen(office, b14)))
    interview(asha, b14)
  })
}

test "a volunteer can't read or erase answers, even ones that they took down" {
  play_campaign((Campaign { asha, b14, .. }) => {
    interview(asha, b14)
    expect asha.send(Server.interviews.response(b14)) fails e and e.kind is :forbidden
    expect asha.send(Server.interviews.erase(as_seen(asha, b14))) fails e and e.kind is :forbidden
  })
}

test "answers that skip a question, or aren't among its choices, are refused" {
  play_campaign((Campaign { asha, b14, .. }) => {
    sent = Server.interviews.save(b14, draw(asha, b14), true, saying(:traffic)).body
    for (right, wrong) in [(`"traffic"`, `"gas"`), (`"symptoms"`, `"burning"`)] {
      expect asha.post("/_calls/interviews/save", sent.replace(right, wrong)).status() == 400
    }

    expect asha.post("/_calls/interviews/save", sent).status() == 200
  })
}

// ## Through the page

pub const choices: [Str] = ["dust", "every_day", "many_hours", "some_days", "unsaid", "more_buses"]

pub fn choose(tab: BrowserTab, chosen: [Str]) {
  for i, choice in chosen {
    tab.click(css("input[name='answers[{i}].choice'][value={choice}]"))
  }
}

test "a volunteer takes down answers, which a coordinator reads and can erase" with test_tabs {
  play_campaign((Campaign { office, asha, b14, .. }) => {
    (person, tab) = (draw(asha, b14), asha.open_tab("/households/{b14}"))
    tab.click("Start the interview")
    tab.click("I'm speaking to {person}, who agrees")
    choose(tab, choices[..5])
    tab.click("Save answers")
    expect tab.count(css(".field-error")) == 1 and look(asha, b14).standing.status is :open

    choose(tab, choices)
    tab.click("Hindi")
    tab.type("क्या आप कुछ और बताना चाहेंगे?", "रात को कूड़ा जलता है")
    tab.click("Save answers")
    expect tab.has_text(css(".outcome"), "{person} has answered.")
      and not tab.is_visible("Their answers")

    desk = office.open_tab("/households/{b14}")
    expect desk.texts(css("dd, blockquote")) == [
      "Building work or road dust", "Every day", "Over 4 hours", "On some days",
      "Can't say, or would rather not", "More buses and less traffic", "रात को कूड़ा जलता है",
    ]
    desk.click("Erase answers")
    desk.click("Erase")
    expect office.send(Server.interviews.response(b14)) is none
    expect desk.texts(css(".outcome h2")) == ["Declined"]
  })
}

test "answers stay in the form while there's no signal, and through a reload" with test_tabs {
  play_campaign((Campaign { office, asha, b14, .. }) => {
    (person, tab) = (draw(asha, b14), asha.open_tab("/households/{b14}/interview"))
    choose(tab, choices)
    tab.reload()
    tab.click("I'm speaking to {person}, who agrees")
    tab.set_network(:offline)
    tab.click("Save answers")
    wait(2m)
    tab.set_network(:ok)
    wait(1m)
    tab.click("Save answers")
    saved = office.send(Server.interviews.response(b14)) else panic("nothing was saved")
    expect saved.answers.map(answer => answer.choice.name) == choices
  })
}

test "answers stay through a reload when the questions were switched to Hindi" with test_tabs {
  play_campaign((Campaign { asha, b14, .. }) => {
    _ = draw(asha, b14)
    tab = asha.open_tab("/households/{b14}/interview")
    tab.click("Hindi")
    choose(tab, choices)
    tab.reload()
    expect tab.count(css(".choices input[type=radio]:checked")) == 6
  })
}

// What can happen on a phone in the middle of an interview.
type Interruption = switch_language | reload | go_back | follow_links | close_tab
type Interruptions = List<Interruption> where it.size <= 3

fn interrupt(edit tab: BrowserTab, who: TestClient, interruption: Interruption) {
  match interruption {
    :switch_language => tab.click(css(".segmented [aria-pressed=false]"))
    :reload => tab.reload()
    :go_back => {
      tab.click("← B-14")
      tab.back()
    }
    :follow_links => {
      tab.click("← B-14")
      tab.click("Start the interview")
    }
    :close_tab => {
      address = tab.address()
      tab.close()
      tab = who.open_tab(address)
    }
  }
}

// The same things happen after each answer. Only a change of language leaves consent ticked.
fn expect_answers_survive(interruptions: [Interruption]) {
  play_campaign((Campaign { office, asha, b14, .. }) => {
    _ = draw(asha, b14)
    consent = css("[name=has_agreed]")
    var tab = asha.open_tab("/households/{b14}/interview")
    for i, choice in choices {
      tab.click(css("input[name='answers[{i}].choice'][value={choice}]"))
      if i == 4 { tab.type(css("textarea"), "धूल") }
      for interruption in interruptions {
        if not tab.is_checked(consent) { tab.click(consent) }
        interrupt(edit tab, asha, interruption)
        expect tab.is_checked(consent) == (interruption is :switch_language)
      }
    }

    if not tab.is_checked(consent) { tab.click(consent) }
    tab.click("Save answers")
    saved = office.send(Server.interviews.response(b14))
    expect saved.map(it => it.answers.map(answer => answer.choice.name).join(" "))
      == choices.join(" ")
    expect saved?.comment == "धूल"
  })
}

test "what a resident said is what's saved, after each kind of interruption" with test_tabs {
  expect_answers_survive([each(Interruption.all)])
}

test "what a resident said is what's saved, after any interruptions" (interruptions: Interruptions)
    with test_tabs {
  set_time_limit(2m)
  expect_answers_survive(interruptions)
}

// This sees only what's stored for whoever is signed in.
pub fn holds(tab: BrowserTab, words: Str) -> Bool {
  TabStorageArea.all.any(area => {
    tab.stored_keys(area).any(key => tab.stored(area, key)?.contains(words) == true)
  })
}

type Ending = saved | saved_by_teammate | declined | signed_out

test "a phone keeps an interview's answers only while it's unfinished" with test_tabs {
  ending = each(Ending.all)
  play_campaign((Campaign { asha, ravi, b14, .. }) => {
    (person, tab) = (draw(asha, b14), asha.open_tab("/households/{b14}/interview"))
    choose(tab, choices)
    tab.type(css("textarea"), "The dump burns")
    tab.click("I'm speaking to {person}, who agrees")
    wait(5s)
    expect holds(tab, "The dump burns")

    match ending {
      :saved => tab.click("Save answers")
      :saved_by_teammate => {
        interview(ravi, b14)
        tab.click("← B-14")
      }
      :declined => {
        tab.click("← B-14")
        tab.click("They declined")
        tab.click("Close it")
      }
      :signed_out => tab.click("Sign out")
    }

    wait(5s)
    expect not holds(tab, "The dump burns")
  })
}

test "an unfinished interview stays with its household, and consent is asked for again"
    with test_tabs {
  play_campaign((Campaign { asha, okhla, b14, .. }) => {
    (person, next_door) = (draw(asha, b14), add_household(asha, okhla, "B-15"))
    _ = draw(asha, next_door)
    tab = asha.open_tab("/households/{b14}/interview")
    tab.click("I'm speaking to {person}, who agrees")
    choose(tab, choices)
    tab.visit("/households/{next_door}/interview")
    expect tab.count(css("input:checked")) == 0

    decline(asha, next_door)
    tab.visit("/households/{next_door}")
    tab.visit("/households/{b14}/interview")
    expect tab.count(css("input[type=radio]:checked")) == 6
    expect not tab.is_checked("I'm speaking to {person}, who agrees")
  })
}
