// Measures work in the test runner's steps, which don't depend on how busy the machine is.
import runtime

fn steps_so_far() -> Int {
  runtime.read(:test_steps) else panic("a test counts its steps")
}

pub fn steps_of(work: fn()) -> Int {
  before = steps_so_far()
  work()
  steps_so_far() - before
}
