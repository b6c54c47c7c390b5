// Gives each of a script's cases a process of its own, since a peak of memory never falls.
import exec
import unix { Process }

// Calls `check` with each number below `count`, by running the script again with that number.
pub fn run_each(count: Size, check: fn(Int)) {
  if Env.args() is [number] {
    check(number.to_int() else panic("the argument is the number of a case"))
    return
  }

  :ok(script) = Process.program_path() else panic("the script can't be found")
  options = exec.Start { output: :inherit, error: :inherit }
  var failed = List<Int>()
  for number in 0..count {
    if exec.run(exec.any_program(script, ["{number}"]), options).code() != 0 { failed.push(number) }
  }

  if not failed.is_empty() { panic("cases {failed} failed") }
}
