// The survey's terms, and the words that people see for them.

pub table Status | label: Str {
  open           | "Open"
  interviewed    | "Interviewed"
  declined       | "Declined"
  unreachable    | "Unreachable"
}
