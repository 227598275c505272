// Runs a call under a time limit, for the scripts in test/ and slow/.

import tasks

pub data Timed<T> { answer: T, time: Duration }
pub data WrongAnswer { title: Text }
pub data Stopped { title: Text, why: Text }

// Prints how long the call took. It fails if the call panics, or uses more CPU time than the limit.
pub fn run_timed<T: Copy + Owned, E: Copy>(
  title: Str,
  limit: Duration,
  call: concurrent fn() -> T fails E,
) -> Timed<T> {
  start = Clock.monotonic()
  limits = tasks.Limits { cpu: :total(limit) }
  answer = tasks.isolated(limits: limits, call) catch tasks.StopReport(why) {
    fail Stopped { title, why: "{why}" }
  }

  time = Clock.monotonic() - start
  Console.print("{title}: {time}")
  Timed { answer, time }
}

pub fn check_answer(title: Str, is_right: Bool) {
  if not is_right { fail WrongAnswer { title } }
}
