// Adding interviews up into a question's chart. Only one adult answers for a household, so they
// stand for everyone on its list.
import ../share/percent
import ../share/questions { Answer, Answers, Choice, Question }

pub type AdultCount = Int where 1 <= it <= 20

// What a chart needs of one interview.
pub data Respondent { answers: Answers, adults: AdultCount }

// `count` is the number of interviews that gave this choice, and `weight` is their weights' sum.
pub data Bar { key choice: Choice, count: Int, weight: Int, percent: Int }

// The margin is in percentage points. It's none if there are too few to quote.
pub data Chart { weight: Int, bars: List<Bar>, margin: Int? }

const least_size = 30

pub fn chart(question: Question, respondents: [Respondent]) -> Chart {
  // Each choice has a bar, which is for just the interviews that gave it.
  claim result.bars.map(it => it.choice) == question.choices()
  claim every shown in result.bars {
    shown.count == respondents.count(it => gave(it, question, shown.choice))
      and shown.weight == weight_for(respondents, question, shown.choice)
      and shown.percent == percent.of(shown.weight, result.weight)
  }

  claim result.weight == respondents.sum(it => due_weight(it, question))
  claim is_margin(
    result.margin,
    result.weight,
    respondents.sum(it => due_weight(it, question) * due_weight(it, question)),
  )

  whole = respondents.sum(it => it.weight_in(question))
  Chart {
    weight: whole,
    bars: question.choices().map(choice => bar(Answer { question, choice }, respondents, whole)),
    margin: margin(whole, respondents.sum(it => it.weight_in(question) * it.weight_in(question))),
  }
}

fn bar(answer: Answer, respondents: [Respondent], whole: Int) -> Bar {
  claim result.choice == answer.choice and result.percent == percent.of(result.weight, whole)
  claim result.count == respondents.count(it => gave(it, answer.question, answer.choice))
  claim result.weight == weight_for(respondents, answer.question, answer.choice)

  var count = 0, weight = 0
  for done, respondent in respondents {
    invariant count == respondents[..done].count(it => gave(it, answer.question, answer.choice))
    invariant weight == weight_for(respondents[..done], answer.question, answer.choice)

    if not respondent.answers.has(answer) { continue }
    count += 1
    weight += respondent.weight_in(answer.question)
  }

  Bar { choice: answer.choice, count, weight, percent: percent.of(weight, whole) }
}

// The effective size is sum² / squares, and the margin is 98 / √size, rounded up. This compares
// whole numbers, since a float's error would add a point to a margin that's exactly whole.
fn margin(sum: Int, squares: Int) -> Int? {
  require 0 <= sum <= squares
  claim is_margin(result, sum, squares)

  if sum == 0 or sum * sum < least_size * squares { return none }
  var points = 1
  while points * points * sum * sum < 98 * 98 * squares {
    invariant points >= 1 and (points - 1) * (points - 1) * sum * sum < 98 * 98 * squares

    points += 1
  }

  points
}

fn Respondent.weight_in(self, question: Question) -> Int {
  if question.is_about_household() { 1 } else { @adults }
}

// ## What's claimed

spec fn due_weight(respondent: Respondent, question: Question) -> Int {
  if question == :fuel { 1 } else { respondent.adults }
}

spec fn gave(respondent: Respondent, question: Question, choice: Choice) -> Bool {
  any answer in respondent.answers { answer.question == question and answer.choice == choice }
}

spec fn weight_for(respondents: [Respondent], question: Question, choice: Choice) -> Int {
  respondents.sum(it => if gave(it, question, choice) { due_weight(it, question) } else { 0 })
}

// This is points - 1 < 98 / √size <= points, squared and multiplied out.
spec fn is_margin(found: Int?, sum: Int, squares: Int) -> Bool {
  is_enough = sum > 0 and sum * sum >= 30 * squares
  points = found else return not is_enough
  is_enough
    and points >= 1
    and (points - 1) * (points - 1) * sum * sum < 9604 * squares <= points * points * sum * sum
}

// No interview is dropped from a chart, or counted in two of its bars.
pub proof fn each_interview_has_one_bar(respondent: Respondent, question: Question) {
  claim question.choices().count(choice => gave(respondent, question, choice)) == 1
}
