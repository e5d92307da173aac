// README.md's first survey, step by step. If this has to change, so does that.
import test_tabs { css, open_tab }
import server/scenarios
import ./account { sign_in_by_form }
import ./campaign { family, wait_until }
import ./interview_form { answer_questions, consent }
import ./main { play }

test "a first survey goes as README.md says" with scenarios, test_tabs {
  (clock, suggested) = each(("06:00", "evening"), ("14:30", "morning"), ("23:50", "morning"))
  play(() => {
    wait_until(2, clock)
    tab = open_tab("/")
    sign_in_by_form(tab, "admin", "a-password")

    tab.click("Areas")
    tab.type("New area", "Okhla")
    tab.click("Add area")

    tab.click("Households")
    tab.click("Add household")
    tab.type("House, lane and floor", "B-14")
    tab.click("Add and open")

    for i, nickname in family { tab.type("Adult {i + 1}", nickname) }
    tab.click("Draw one")
    tab.click("Yes, draw")
    expect family.has(tab.texts(css(".drawn strong"))[0])

    tab.click("Log a missed visit")
    tab.click("The person we need was out")
    tab.click("Log visit")
    expect tab.texts(css(".next-visit h2")) == ["Try next Tomorrow, {suggested}"]

    tab.click("Start the interview")
    tab.click(consent())
    answer_questions(tab)
    tab.click("Burning garbage")
    tab.click("Save answers")

    tab.click("Answers")
    expect tab.is_visible("1 of 1 home answered (100%)")
    expect tab.is_visible("1 interview, of which 1 took a return visit.")
    expect tab.texts(css(".source dl > div"))[2] == "Burning garbage 100% (1)"
    expect tab.texts(css(".margin")) == List.filled(6, Text("Too few to quote"))
  })
}
