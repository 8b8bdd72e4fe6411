// What a script has in place of a test's `expect`.

pub data Broken { rule: Text }

pub fn verify(holds: Bool, rule: Str) {
  if not holds { fail Broken { rule } }
}
