// Times the load that the package is tuned for: a service log that's searched, combined and saved
// as it grows. The argument is the number of records, which defaults to a hundred million.
//
// The times go to standard error. Standard output has a digest of every answer, so that two builds
// can be compared.
import batchsig { Index, Leads, Query }
import crc
import splitmix

const search_every = 5000
const combine_every = 5_000_000
const reload_every = 25_000_000
const final_searches = 20_000

type Field = request | user | host | path | status | word

fn term(field: Field, value: Int) -> u64 { splitmix.mix((u64(Int(field) + 1) << 56) | u64(value)) }

type Dice { state: u64 }

fn Dice.below(edit self, count: Int) -> Int { Int(splitmix.next(edit @state).mul_high(u64(count))) }

// Low numbers are far more common than the rest, roughly as in Zipf's law.
fn Dice.skewed(edit self, count: Int) -> Int { @below(count >> @below(u64(count).bit_width() - 1)) }

fn Dice.user(edit self) -> u64 { term(:user, @skewed(100_000)) }
fn Dice.host(edit self) -> u64 { term(:host, @below(50)) }
fn Dice.path(edit self) -> u64 { term(:path, @skewed(300)) }

// Half of these ids are in the log.
fn Dice.request(edit self, records: Int) -> u64 { term(:request, @below(2 * records)) }

fn Dice.file_size(edit self) -> Int {
  if @below(2) == 0 { 100 + @below(400) } else { 500 + @below(19_501) }
}

fn Dice.record(edit self, number: Int, edit terms: List<u64>) {
  terms.extend([term(:request, number), @user(), @host(), @path()])
  terms.push(term(:status, Int(@below(500) == 0)))
  for _ in 0..@below(6) { terms.push(term(:word, @skewed(1000))) }
}

table Ask  | title: Str {
  id       | "one request id"
  user     | "one user"
  visit    | "a user, a host and one of three paths"
  any_id   | "any of 20 request ids"
  failures | "a host and the error status"
}

const asks: [Ask; 10] = [:id, :user, :id, :visit, :any_id, :id, :user, :id, :visit, :failures]

fn Dice.query(edit self, ask: Ask, records: Int) -> Query {
  match ask {
    :id => Query { required: [@request(records)] }
    :user => Query { required: [@user()] }
    :visit => Query { required: [@user(), @host()], alternatives: [[@path(), @path(), @path()]] }
    :any_id => Query { alternatives: [List.filled_by(20, _ => @request(records))] }
    :failures => Query { required: [@host(), term(:status, 1)] }
  }
}

type Run {
  index: Index,
  dice: Dice = Dice { state: 1 },
  file_end: Int = 100,
  searches: Int = 0,
  spans: Int = 0,
  digest: u64 = 0,
  times: Map<Text, Duration> = Map(),
}

fn Run.charge(edit self, part: Str, start: MonotonicTime) {
  took = Clock.monotonic() - start
  @times.get_or_insert(part, 0s) += took
}

fn Run.note(edit self, answer: u64) { @digest = splitmix.mix(@digest +% answer) }

// The records are made up beforehand, so that only the package's work is timed.
fn Run.add(edit self, count: Int) {
  var terms = List<u64>(), ends = List<Size>()
  for n in 0..count {
    @dice.record(@index.record_count() + n, edit terms)
    ends.push(terms.size)
  }

  start = Clock.monotonic()
  var from: Size = 0
  for end in ends {
    if @index.add(terms[from..end]) + 1 == @file_end {
      @index.seal()
      @file_end += @dice.file_size()
    }

    from = end
  }

  @charge("adding and sealing", start)
}

fn Run.note_leads(edit self, leads: Leads) {
  @spans += leads.spans.size
  @note(leads.false_leads.bits())
  for at in 0..leads.spans.size by 101 {
    @note(u64(leads.spans[at].start * 31 + leads.spans[at].end))
  }
}

fn Run.search(edit self) {
  ask = asks[@searches % asks.size]
  query = @dice.query(ask, @index.record_count())
  start = Clock.monotonic()
  leads = @index.search(query)
  @charge("searching for {ask.title}", start)
  @note_leads(leads)
  @searches += 1
}

fn Run.combine(edit self) {
  before = @index.record_count() - combine_every
  start = Clock.monotonic()
  removed = @index.combine(before, from: before - combine_every)
  @charge("combining", start)
  @note(u64(removed))
}

fn Run.reload(edit self) {
  start = Clock.monotonic()
  saved = @index.to_bytes()
  @charge("saving", start)
  @note(u64(crc.crc32(0, saved.last_items(4))))

  load_start = Clock.monotonic()
  @index = Index.from_bytes(saved)
  @charge("loading", load_start)
}

fn main() -> u8 {
  count = match Env.args() {
    [] => some(100_000_000)
    [argument] => argument.to_int()
    else => none
  }

  if count is not some(records) or records <= 0 or records % search_every != 0 {
    Log.line("give the number of records, as a multiple of {search_every}")
    return 2
  }

  var run = Run { index: Index.new() }
  for added in search_every..=records by search_every {
    run.add(search_every)
    run.search()
    if added % combine_every == 0 { run.combine() }
    if added % reload_every == 0 { run.reload() }
  }

  for _ in 0..final_searches { run.search() }

  var total = 0s
  for part, took in run.times {
    Log.line("{took.ms()} ms: {part}")
    total += took
  }

  Log.line("{total.ms()} ms in all")
  Console.print("{run.index.batches.size} batches, {run.spans} spans, digest {run.digest.hex(16)}")
  0
}
