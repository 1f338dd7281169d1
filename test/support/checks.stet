// A script isn't a test, so it can't use `expect`.

pub fn check(is_right: Bool, problem: Str = "the cracker broke a rule") {
  if not is_right { panic("{problem}") }
}
