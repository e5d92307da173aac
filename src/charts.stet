// Adding interviews up into a question's chart. Only one adult answers for a household, so they
// stand for everyone on its list.
import ../share/percent
import ../share/questions { Answer, Answers, Choice, Question }

pub type AdultCount = Int where 1 <= it <= 20

// What a chart needs of one interview.
pub data Respondent { answers: Answers, adults: AdultCount }

// `count` is the number of interviews that gave this choice, and `weight` is their weights' sum.
pub data Bar { key choice: Choice, count: Int, weight: Int, percent: Int }

// The margin is in percentage points. It's none if there are too few to quote.
pub data Chart { weight: Int, bars: List<Bar>, margin: Int? }

const least_size = 30

pub fn chart(question: Question, respondents: [Respondent]) -> Chart {
  whole = respondents.sum(it => it.weight_in(question))
  Chart {
    weight: whole,
    bars: question.choices().map(choice => bar(Answer { question, choice }, respondents, whole)),
    margin: margin(whole, respondents.sum(it => it.weight_in(question) * it.weight_in(question))),
  }
}

fn bar(answer: Answer, respondents: [Respondent], whole: Int) -> Bar {
  var count = 0, weight = 0
  for respondent in respondents {
    if not respondent.answers.has(answer) { continue }
    count += 1
    weight += respondent.weight_in(answer.question)
  }

  Bar { choice: answer.choice, count, weight, percent: percent.of(weight, whole) }
}

// The effective size is sum² / squares, and the margin is 98 / √size, rounded up. This compares
// whole numbers, since a float's error would add a point to a margin that's exactly whole.
fn margin(sum: Int, squares: Int) -> Int? {
  if sum == 0 or sum * sum < least_size * squares { return none }
  var points = 1
  while points * points * sum * sum < 98 * 98 * squares { points += 1 }
  points
}

fn Respondent.weight_in(self, question: Question) -> Int {
  if question.is_about_household() { 1 } else { @adults }
}
