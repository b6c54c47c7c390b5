// Times forgetting, in a log that keeps 30 days. The arguments are the number of days to run, and
// of records in each. To see that memory stops growing, compare a short run's peak with a long
// one's.
import batchsig { Index }
import ../test/terms { term }

const kept_days = 30

// Each of a day's 24 jobs is marked while it runs, and is in one record in a thousand.
fn add_day(edit index: Index, records: Int) {
  for _ in 0..24 {
    first = index.record_count()
    job = term(1, first)
    index.mark(job)
    for record in first..first + records / 24 {
      owner = if record % 1000 == 0 { job } else { term(2, record % 50) }
      index.add([owner, term(3, record)])
    }

    index.unmark(job)
  }

  index.seal()
}

fn main() -> u8 {
  if Env.args().map(argument => argument.to_int()) is not [some(days), some(per_day)] {
    Log.line("give the number of days, and of records in each")
    return 2
  }

  var index = Index.new(), starts = List<Size>(), took = 0s
  for day in 0..days {
    starts.push(index.record_count())
    add_day(edit index, per_day)
    start = Clock.monotonic()
    index.forget(before: starts[max(day + 1 - kept_days, 0)])
    took = Clock.monotonic() - start
  }

  Console.print("{took.ms()} ms: the last night's forgetting, to {index.batches.size} batches")
  start = Clock.monotonic()
  index.combine(before: index.record_count())
  Console.print("{(Clock.monotonic() - start).ms()} ms: combining them all")
  0
}
