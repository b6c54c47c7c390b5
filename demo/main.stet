// Indexes a year of made-up shipments, and then answers questions by reading only a few of them.
import batchsig { Index, Query }
import fnv

const days = 365
const per_day = 400
const ports: List<Text> = ["Busan", "Durban", "Hamburg", "Santos", "Tangier"]

// This stands in for slow storage, which can fetch a record by its number.
fn read_shipment(number: Int) -> Text {
  cargo = if number % 20_011 == 7 { "pianos" } else { "grain" }
  "box={number} to={ports[number % ports.size]} cargo={cargo}"
}

// Any 64-bit hash will do, as long as records and queries use the same one.
fn term(word: Str) -> u64 { fnv.hash_64(word) }

fn terms_of(shipment: Str) -> List<u64> { shipment.words().map(word => term(word)) }

fn ask(index: Index, question: Str, query: Query) {
  leads = index.search(query)
  Console.print(question)

  // A span only might have a match, so each of its records is tested.
  for span in leads.spans {
    for number in span.start..span.end {
      shipment = read_shipment(number)
      if query.matches(terms_of(shipment)) { Console.print("  {shipment}") }
    }
  }

  spans = leads.spans.size.with_noun("span", "spans")
  read = leads.spans.sum(span => span.size())
  Console.print("  read {read} of {index.record_count()} records, in {spans}")
  Console.print("  spans expected from hash collisions: {leads.false_leads.to_fixed(2)}")
}

fn main() {
  var index = Index.new()
  for day in 0..days {
    for n in 0..per_day { index.add(terms_of(read_shipment(day * per_day + n))) }
    index.seal()  // Each day is stored in a file of its own.
  }

  ask(index, "Where did box 31337 go?", Query { required: [term("box=31337")] })

  // This also leads to days when pianos went elsewhere, since those days have both terms.
  ask(index, "Which pianos went to Busan or Santos?", Query {
    required: [term("cargo=pianos")],
    alternatives: [[term("to=Busan"), term("to=Santos")]],
  })

  // A day's signature is mostly empty, so all but the last month can share theirs.
  removed = index.combine(before: (days - 30) * per_day)
  Console.print("Combining old days saved {removed} of {days} signatures.")
  ask(index, "Where did box 31337 go?", Query { required: [term("box=31337")] })
}
