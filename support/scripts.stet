// A script is an ordinary program, so it uses this where a test would use `expect`.
pub fn insist(is_true: Bool, what: Str) {
  if not is_true { panic("expected {what}") }
}
