// What people have answered, for the coordinator.
import server/backend { Staff, User }
import ../share/questions { Question }
import ./access { Listed }
import ./charts { AdultCount, Chart, Respondent }
import ./state { Interview, State }

// How many people were reached at the first visit, and how many only by going back.
pub data Split { at_once: Int, on_return: Int }

pub data QuestionCharts {
  key question: Question,
  everyone: Chart,
  at_once: Chart,
  on_return: Chart,
}

pub data Comment { key household_id: Text, area: Text, text: Text }

// `homes` is how many could have answered.
pub data Results {
  homes: Int,
  people: Split,
  questions: List<QuestionCharts>,
  comments: List<Comment>,
}

pub data Answered { listed: Listed, interview: Interview }

pub fn Answered.adult_count(self) -> AdultCount {
  draw = @listed.home.draw else panic("an interview comes after a draw")
  draw.adults.size
}

pub fn all_answered(db: State, staff: Staff) -> List<Answered> {
  answered_among(db, staff, access.households(db, User.of_staff(staff)))
}

fn answered_among(db: State, staff: Staff, doors: [Listed]) -> List<Answered> {
  doors.filter_map(listed => {
    access.interview(db, staff, listed.id).map(interview => Answered { listed, interview })
  })
}

// An empty `area_name` is for every area.
export query show(staff: Staff, db: State, area_name: Text) -> Results {
  doors = access.households(db, User.of_staff(staff), area_name)
  answered = answered_among(db, staff, doors)
  var at_once = List<Respondent>(), on_return = List<Respondent>()
  for it in answered {
    edit side = if it.listed.home.took_return_visit() { on_return } else { at_once }
    side.push(respondent_of(it))
  }

  everyone = at_once + on_return
  Results {
    homes: doors.count(it => it.home.is_home()),
    people: Split { at_once: at_once.size, on_return: on_return.size },
    questions: Question.all.map(question => QuestionCharts {
      question,
      everyone: charts.chart(question, everyone),
      at_once: charts.chart(question, at_once),
      on_return: charts.chart(question, on_return),
    }),
    comments: answered.filter_map(comment_of),
  }
}

fn respondent_of(answered: Answered) -> Respondent {
  Respondent { answers: answered.interview.answers, adults: answered.adult_count() }
}

fn comment_of(answered: Answered) -> Comment? {
  Answered { listed, interview } = answered
  if interview.comment.is_blank() { return none }
  Comment { household_id: listed.id, area: listed.area_name, text: interview.comment }
}
