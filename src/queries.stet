// The analyst's file of queries, and the key that each one is sent under.
import codec
import sha256

// An amount of privacy budget, in whole micro-units.
pub type Micros = Int where it >= 0

// A query's place among the file's queries, counted from 1.
pub type Position = Int where it >= 1

pub data Query { position: Position, text: Text, cost: Micros }

// Whether an answer to one will do for the other.
pub fn Query.matches(self, other: Query) -> Bool { @text == other.text and @cost == other.cost }

// The position is written out, and not hashed, so that two positions can never share a key.
pub fn Query.key(self) -> Text { "{@position}-{codec.hex(sha256.sha256(@text))}" }

pub proof fn a_query_keeps_its_key(a: Query, b: Query) {
  claim if a.position == b.position and a.text == b.text { a.key() == b.key() }
}

pub proof fn positions_have_different_keys(a: Query, b: Query) {
  claim if a.position != b.position { a.key() != b.key() }
}

pub table Mistake | message: LogLine {
  bad_cost        | "the line has to begin with a cost in whole micro-units, such as 250000"
  no_text         | "the cost has no query after it"
  inner_cr        | "the line has a carriage return (CR) in the middle, and lines have to end in LF or CR LF"
}

pub data BadLine { line_number: Int, mistake: Mistake }

const blanks = ascii_set(" \t")

// Reads lines such as "250000 count where age > 40". Blank lines and comments take no position.
pub fn parse(file: Str) -> List<Query> {
  claim if succeeds {
    every index, query in result { query.position == index + 1 }
  }

  var queries = List<Query>()
  for index, whole_line in file.trim_prefix("\u{feff}").lines() {
    line = whole_line.trim()
    line_number = index + 1
    if line.has('\r') { fail BadLine { line_number, mistake: :inner_cr } }
    if line.is_blank() or line.starts_with("#") { continue }

    cost_end = line.find_in(blanks) else line.size
    cost = parse_cost(line[..cost_end]) else fail BadLine { line_number, mistake: :bad_cost }
    text = line[cost_end..].trim()
    if text.is_blank() { fail BadLine { line_number, mistake: :no_text } }
    queries.push(Query { position: queries.size + 1, text, cost })
  }

  queries
}

fn parse_cost(digits: Str) -> Micros? { Micros.of(try digits.parse_digits(10)) }

// An earlier query has exactly the text and cost of the one at this index.
pub spec fn is_repeat(queue: [Query], index: Int) -> Bool {
  any earlier in 0..index {
    queue[earlier].text == queue[index].text and queue[earlier].cost == queue[index].cost
  }
}

// With `reuse`, each repeat's source is the earliest query like it. No other query has a source.
pub spec fn is_source(source: Position?, queue: [Query], index: Int, reuse: Bool) -> Bool {
  position = source else return not reuse or not is_repeat(queue, index)
  reuse
    and position <= index
    and queue[position - 1].text == queue[index].text
    and queue[position - 1].cost == queue[index].cost
    and not is_repeat(queue, position - 1)
}

// For each query, the position whose answer it's to take, if any: with `reuse`, that of the first
// query that matches it. A run answers in file order, so it has that answer by then.
pub fn sources(queue: [Query], reuse: Bool) -> List<Position?> {
  proved require every index, query in queue { query.position == index + 1 }
  claim result.size == queue.size
  claim every index, source in result { is_source(source, queue, index, reuse) }

  if not reuse { return List.filled(queue.size, none) }

  var firsts = Map<(Text, Micros), Position>(), found = List<Position?>()
  for index, query in queue {
    invariant every done in queue[..index] { firsts.has((done.text, done.cost)) }
    invariant every key, position in firsts {
      position <= index
        and key == (queue[position - 1].text, queue[position - 1].cost)
        and not is_repeat(queue, position - 1)
    }

    first = firsts.get_or_insert((query.text, query.cost), query.position)
    found.push(if first < query.position { first } else { none })
  }

  found
}
