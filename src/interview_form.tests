// How scenes fill in the interview's form, and read it back.
import test_tabs { BrowserTab, TabStorageArea, css }
import ./account { coordinator }
import ./interviews

// What the resident says.
pub const choices: [Str] = ["dust", "every_day", "many_hours", "some_days", "unsaid", "more_buses"]
pub const comment = "The dump burns"

pub fn interview_at(id: Str) -> Text { "/households/{id}/interview" }

pub fn consent() -> Text { css("[name=has_agreed]") }

// The radio button for what the resident says to the question at this position.
pub fn answer_button(position: Int) -> Text {
  css("input[name='answers[{position}].choice'][value={choices[position]}]")
}

pub fn answer_questions(tab: BrowserTab, count: Int = choices.size) {
  for position in 0..count { tab.click(answer_button(position)) }
}

// This leaves consent alone, and doesn't save.
pub fn fill_in(tab: BrowserTab, said: Str = comment) {
  answer_questions(tab)
  tab.type(css("textarea"), said)
}

pub fn expect_filled_in(tab: BrowserTab, said: Str = comment) {
  for position in 0..choices.size { expect tab.is_checked(answer_button(position)) }
  expect tab.value(css("textarea")) == said
}

// The comment has to be gone from the rest of the screen too, and from the phone.
pub fn expect_empty(tab: BrowserTab) {
  expect tab.count(css("input:checked")) == 0 and tab.value(css("textarea")) == ""
  expect not tab.screen().contains(comment) and not holds(tab, comment)
}

// This sees only what's stored for whoever is signed in.
pub fn holds(tab: BrowserTab, words: Str) -> Bool {
  TabStorageArea.all.any(area => {
    tab.stored_keys(area).any(key => tab.stored(area, key)?.contains(words) == true)
  })
}

// Consent has to be empty. This ticks it, and saves.
pub fn expect_saves(tab: BrowserTab, id: Str) {
  expect not tab.is_checked(consent())
  tab.click(consent())
  tab.click("Save answers")
  expect_coordinator_reads(id)
}

pub fn expect_coordinator_reads(id: Str, said: Str = comment) {
  saved = coordinator().send(Server.interviews.response(id)) else panic("nothing was saved")
  expect saved.answers.map(answer => answer.choice.name) == choices and saved.comment == said
}
