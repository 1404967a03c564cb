// A script isn't a test, so it can't use `expect`. It fails with the rule that was broken instead.

data Broken { rule: Text }

pub fn ensure(holds: Bool, rule: Str) {
  if not holds { fail Broken { rule } }
}
