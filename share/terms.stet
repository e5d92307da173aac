// The survey's terms, and the words that people see for them.

pub table Status | label: Str {
  open           | "Open"
  interviewed    | "Interviewed"
  declined       | "Declined"
  unreachable    | "Unreachable"
  not_a_home     | "Not a home"
}

// Returns a text such as "closed as not a home".
pub fn Status.closed_as(self) -> Text { "closed as {@label.lower_ascii()}" }

// Why a visit was missed.
pub table Reason | label: Str {
  no_answer      | "Nobody answered"
  out            | "The person we need was out"
  bad_time       | "It was a bad time"
}

// Why a door is reported as not being a home.
pub table Finding | label: Str {
  empty           | "Empty"
  business        | "Shop or office"
  no_such_door    | "No such door"
}

// How far a household has got. The first five stages are open.
pub table Stage | label: Str {
  not_visited   | "Not visited"
  not_listed    | "No draw yet"
  drawn         | "Drawn"
  tried_enough  | "Can be closed"
  to_be_checked | "To be checked"
  interviewed   | "Interviewed"
  declined      | "Declined"
  unreachable   | "Unreachable"
  not_a_home    | "Not a home"
}

pub fn Stage.is_open(self) -> Bool {
  self is :not_visited | :not_listed | :drawn | :tried_enough | :to_be_checked
}
