// What people have answered, for the coordinator.
import server/backend { Staff, User }
import ../share/questions { Answer, Choice, Question }
import ./access { Listed }
import ./state { Interview, State }

// How many people were reached at the first visit, and how many only by going back.
pub data Split { at_once: Int, on_return: Int }

pub data ChoiceCount { key choice: Choice, people: Split }
pub data QuestionCounts { key question: Question, choices: List<ChoiceCount> }
pub data Comment { key household_id: Text, area: Text, text: Text }
pub data Results { people: Split, questions: List<QuestionCounts>, comments: List<Comment> }

pub data Answered { listed: Listed, interview: Interview }

pub fn all_answered(db: State, staff: Staff) -> List<Answered> {
  access.households(db, User.of_staff(staff)).filter_map(listed => {
    access.interview(db, staff, listed.id).map(interview => Answered { listed, interview })
  })
}

// An empty `area_name` is for every area.
export query show(staff: Staff, db: State, area_name: Text) -> Results {
  answered =
    all_answered(db, staff).filter(it => area_name.is_empty() or it.listed.area_name == area_name)
  Results {
    people: split(answered, _ => true),
    questions: Question.all.map(question => count_choices(answered, question)),
    comments: answered.filter_map(comment_of),
  }
}

fn count_choices(answered: [Answered], question: Question) -> QuestionCounts {
  choices = question.choices().map(choice => ChoiceCount {
    choice,
    people: split(answered, it => it.answers.has(Answer { question, choice })),
  })

  QuestionCounts { question, choices }
}

fn split(answered: [Answered], is_counted: fn(Interview) -> Bool) -> Split {
  var counts = Split { at_once: 0, on_return: 0 }
  for it in answered {
    if not is_counted(it.interview) { continue }
    if it.listed.home.took_return_visit() { counts.on_return += 1 } else { counts.at_once += 1 }
  }

  counts
}

fn comment_of(answered: Answered) -> Comment? {
  Answered { listed, interview } = answered
  if interview.comment.is_blank() { return none }
  Comment { household_id: listed.id, area: listed.area_name, text: interview.comment }
}
