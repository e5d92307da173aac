// Compares the charts with a plain model, which lists every adult and counts them one by one.

// An interview, which gives the choice at place `pick`, counting round, for each question.
data Home { adults: AdultCount, pick: u8 }

fn Home.choice(self, question: Question) -> Choice {
  choices = question.choices()
  choices[Int(@pick) % choices.size]
}

fn Home.respondent(self) -> Respondent {
  answers = Question.all.map(question => Answer { question, choice: @choice(question) })
  Respondent { answers: Answers.of(answers) else never, adults: @adults }
}

test "each bar is its choice's share of the adults, or for cooking, of the households" (
  question: Question,
  homes: List<Home>,
) {
  voices = homes.flat_map(
    it => List.filled(if question is :fuel { 1 } else { Int(it.adults) }, it.choice(question))
  )
  found = chart(question, homes.map(it => it.respondent()))
  expect found.weight == voices.size
  expect found.bars == question.choices().map(choice => {
    weight = voices.count(it => it == choice)
    exact = if weight == 0 { 0.0 } else { F64(100 * weight) / F64(voices.size) }
    Bar {
      choice,
      count: homes.count(it => it.choice(question) == choice),
      weight,
      percent: (exact + 0.5).floor().to_int() else never,
    }
  })
}
