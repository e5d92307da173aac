// The survey's terms, and the words that people see for them.

pub table Status | label: Str {
  open           | "Open"
  interviewed    | "Interviewed"
  declined       | "Declined"
  unreachable    | "Unreachable"
}

// Why a visit was missed.
pub table Reason | label: Str {
  no_answer      | "Nobody answered"
  out            | "The person we need was out"
  bad_time       | "It was a bad time"
}
