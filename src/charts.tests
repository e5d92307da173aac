// Compares the charts with a plain model, which lists every adult and counts them one by one.

// An interview, which gives the choice at place `pick`, counting round, for each question.
data Home { adults: AdultCount, pick: u8 }

fn Home.choice(self, question: Question) -> Choice {
  choices = question.choices()
  choices[Int(@pick) % choices.size]
}

fn Home.respondent(self) -> Respondent {
  answers = Question.all.map(question => Answer { question, choice: @choice(question) })
  Respondent { answers: Answers.of(answers) else never, adults: @adults }
}

test "each bar is its choice's share of the adults, or for cooking, of the households" (
  question: Question,
  homes: List<Home>,
) {
  voices = homes.flat_map(
    it => List.filled(if question is :fuel { 1 } else { Int(it.adults) }, it.choice(question))
  )
  found = chart(question, homes.map(it => it.respondent()))
  expect found.weight == voices.size
  expect found.bars == question.choices().map(choice => {
    weight = voices.count(it => it == choice)
    exact = if weight == 0 { 0.0 } else { F64(100 * weight) / F64(voices.size) }
    Bar {
      choice,
      count: homes.count(it => it.choice(question) == choice),
      weight,
      percent: (exact + 0.5).floor().to_int() else never,
    }
  })
}

// Each pair is a number of homes, and the adults in each of them.
fn margin_for(groups: [(Int, AdultCount)]) -> Int? {
  respondents =
    groups.flat_map(((homes, adults)) => List.filled(homes, Home { adults, pick: 0 }.respondent()))
  chart(:source, respondents).margin
}

test margin_for {
  []                         => none
  [(29, 3)]                  => none
  [(30, 3)]                  => 18
  [(48, 3)]                  => 15
  [(49, 3)]                  => 14
  [(195, 7)]                 => 8
  [(196, 7)]                 => 7
  [(9603, 20)]               => 2
  [(9604, 20)]               => 1
  [(20, 1), (20, 4)]         => none
  [(20, 1), (20, 4), (1, 2)] => 18
  [(80, 1), (1, 20)]         => none
}

test "the margin is 98 over the root of the effective size, rounded up" (
  groups: List<(u8, AdultCount)>,
) {
  weights = groups.flat_map(((homes, adults)) => List.filled(Int(homes), F64(Int(adults))))
  sum = weights.sum()
  size = if weights.is_empty() { 0.0 } else { sum * sum / weights.sum(it => it * it) }

  // Taking off a hair keeps a float's error from rounding a whole number up.
  expected = if size < 30.0 { none } else { (98.0 / size.sqrt() - 1e-12).ceil().to_int() }
  expect margin_for(groups.map(((homes, adults)) => (Int(homes), adults))) == expected
}
