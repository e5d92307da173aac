// Adding interviews up into a question's chart. Only one adult answers for a household, so they
// stand for everyone on its list.
import ../share/percent
import ../share/questions { Answer, Answers, Choice, Question }

pub type AdultCount = Int where 1 <= it <= 20

// What a chart needs of one interview.
pub data Respondent { answers: Answers, adults: AdultCount }

// `count` is the number of interviews that gave this choice, and `weight` is their weights' sum.
pub data Bar { key choice: Choice, count: Int, weight: Int, percent: Int }

pub data Chart { weight: Int, bars: List<Bar> }

pub fn chart(question: Question, respondents: [Respondent]) -> Chart {
  whole = respondents.sum(it => it.weight_in(question))
  Chart {
    weight: whole,
    bars: question.choices().map(choice => bar(Answer { question, choice }, respondents, whole)),
  }
}

fn bar(answer: Answer, respondents: [Respondent], whole: Int) -> Bar {
  var count = 0, weight = 0
  for respondent in respondents {
    if not respondent.answers.has(answer) { continue }
    count += 1
    weight += respondent.weight_in(answer.question)
  }

  Bar { choice: answer.choice, count, weight, percent: percent.of(weight, whole) }
}

fn Respondent.weight_in(self, question: Question) -> Int {
  if question.is_about_household() { 1 } else { @adults }
}
