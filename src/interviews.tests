import tasks
import test_tabs { css }
import server/scenarios { TestClient }
import ../share/questions { Answer, Choice, Question }
import ./campaign { Campaign, draw, family, look, play_campaign, try_enough }
import ./interview_form { answer_questions, consent }
import ./outcomes { as_seen, decline, give_up }

with scenarios

// Names this source of smoke, and gives the first choice for every other question.
pub fn saying(source: Choice, comment: Note = "") -> Response {
  answers = Question.all.map(question => Answer {
    question,
    choice: if question is :source { source } else { question.choices()[0] },
  })

  Response { answers: Answers.of(answers) else never, comment }
}

// Interviews whoever was drawn, after drawing if need be.
pub fn interview(who: TestClient, id: Str, given: Response = saying(:traffic)) {
  person = look(who, id).drawn?.person else draw(who, id)
  who.send(Server.interviews.save(id, person, true, given))
}

test "nobody can answer before the draw, in place of who was drawn, or without agreeing" {
  play_campaign((Campaign { office, asha, b14, .. }) => {
    expect asha.send(Server.interviews.save(b14, "Dadi", true, saying(:dust))) fails e
      and e.message == "List the adults and draw one first."
    person = draw(asha, b14)
    for other in family.filter(nickname => nickname != person) {
      expect office.send(Server.interviews.save(b14, other, true, saying(:dust))) fails e
        and e.message.starts_with("Only {person} can answer")
    }

    expect asha.send(Server.interviews.save(b14, person, false, saying(:dust))) fails e
      and e.message == "{person} has to agree to take part."
    expect look(asha, b14).standing.status is :open
  })
}

test "of two interviews that are saved together, one is kept" {
  play_campaign((Campaign { office, asha, ravi, b14, .. }) => {
    (person, pair, given) = (draw(asha, b14), [copy asha, ravi], [saying(:dust), saying(:garbage)])
    replies = tasks.map_index(
      2,
      i => pair[i].post_call(Server.interviews.save(b14, person, true, given[i])),
    )
    second = replies.find_where(reply => reply.contains("already been interviewed"))
      else panic("both were saved")
    expect office.send(Server.interviews.response(b14)) == given[1 - second]
    expect office.send(Server.outcomes.reopen(as_seen(office, b14))) fails e
      and e.message.contains("can't be reopened")
  })
}

test "someone who was unreachable can still answer" with test_tabs {
  play_campaign((Campaign { asha, b14, .. }) => {
    _ = draw(asha, b14)
    try_enough(asha, b14)
    give_up(asha, b14)
    tab = asha.open_tab("/households/{b14}")
    tab.click("Interview them after all")
    expect tab.is_visible("Save answers")
    interview(asha, b14)
    expect look(asha, b14).standing.status is :interviewed
  })
}

test "someone who declined can't answer until a coordinator reopens their household" {
  play_campaign((Campaign { office, asha, b14, .. }) => {
    _ = draw(asha, b14)
    decline(asha, b14)
    expect interview(asha, b14) fails e and e.message.starts_with("This household has declined.")
    office.send(Server.outcomes.reopen(as_seen(office, b14)))
    interview(asha, b14)
  })
}

test "a volunteer can't read or erase answers, even ones that they took down" {
  play_campaign((Campaign { asha, b14, .. }) => {
    interview(asha, b14)
    expect asha.send(Server.interviews.response(b14)) fails e and e.kind is :forbidden
    expect asha.send(Server.interviews.erase(as_seen(asha, b14))) fails e and e.kind is :forbidden
  })
}

test "answers that skip a question, or aren't among its choices, are refused" {
  play_campaign((Campaign { asha, b14, .. }) => {
    sent = Server.interviews.save(b14, draw(asha, b14), true, saying(:traffic)).body
    for (right, wrong) in [(`"traffic"`, `"gas"`), (`"symptoms"`, `"burning"`)] {
      expect asha.post("/_calls/interviews/save", sent.replace(right, wrong)).status() == 400
    }

    expect asha.post("/_calls/interviews/save", sent).status() == 200
  })
}

test "a volunteer takes down answers, which a coordinator reads and can erase" with test_tabs {
  play_campaign((Campaign { office, asha, b14, .. }) => {
    (person, tab) = (draw(asha, b14), asha.open_tab("/households/{b14}"))
    tab.click("Start the interview")
    expect tab.name_of(consent()) == "I'm speaking to {person}, who agrees"
    tab.click(consent())
    answer_questions(tab, count: 5)
    tab.click("Save answers")
    expect tab.count(css(".field-error")) == 1 and look(asha, b14).standing.status is :open

    answer_questions(tab)
    tab.click("Hindi")
    tab.type("क्या आप कुछ और बताना चाहेंगे?", "रात को कूड़ा जलता है")
    tab.click("Save answers")
    expect tab.has_text(css(".outcome"), "{person} has answered.")
      and not tab.is_visible("Their answers")

    desk = office.open_tab("/households/{b14}")
    expect desk.texts(css("dd, blockquote")) == [
      "Building work or road dust", "Every day", "Over 4 hours", "On some days",
      "Can't say, or would rather not", "More buses and less traffic", "रात को कूड़ा जलता है",
    ]
    desk.click("Erase answers")
    desk.click("Erase")
    expect office.send(Server.interviews.response(b14)) is none
    expect desk.texts(css(".outcome h2")) == ["Declined"]
  })
}
