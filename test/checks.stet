// How the scripts in this folder fail, on a wrong answer or on a call that took too long.

pub data WrongAnswer { about: Text }
pub data TooSlow { about: Text, took: Duration }

pub fn verify(holds: Bool, about: Str) {
  if not holds { fail WrongAnswer { about } }
}

// Prints the time that something took, and fails if that's over the limit.
pub fn report_time(about: Str, took: Duration, limit: Duration) {
  Console.print("{about}: {took}")
  if took > limit { fail TooSlow { about, took } }
}
