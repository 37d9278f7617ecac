// How a benchmark fails.

pub data Wrong { expected: Text }

pub fn ensure(is_true: Bool, expected: Str) {
  if not is_true { fail Wrong { expected } }
}
