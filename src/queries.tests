test "comments, blank lines and outer spaces don't change a query or its position" {
  file = "\u{feff}# ages\r\n\r\n  250000 count where age > 40  \r\n0\tsum  income # net\n"
  expect parse(file) == [
    Query { position: 1, text: "count where age > 40", cost: 250_000 },
    Query { position: 2, text: "sum  income # net", cost: 0 },
  ]
}

expect parse("").is_empty()
expect parse("9223372036854775807 count")[0].cost == Int.max_value()
expect parse("# costs\n5 \n") fails BadLine { line_number: 2, mistake: :no_text }

test "what looks blank is blank, whichever spaces it has" {
  space = each("\u{feff}", "\u{a0}", "\u{200b}", "\u{3000}")
  expect parse("1\t{space}") fails BadLine { line_number: 1, mistake: :no_text }
  expect parse("1 count\n{space}\n2 sum age") == parse("1 count\n2 sum age")
}

test "a cost that isn't a whole number of micro-units is refused" {
  cost = each("0.25", "-1", "+1", "1e3", "1,000", "9223372036854775808", "sum", "5é")
  expect parse("1 count\n{cost} count") fails BadLine { line_number: 2, mistake: :bad_cost }
}

test "any file is either read or refused" (file: Text) {
  queries = parse(file) catch BadLine(_) { return }
  expect queries.all(query => not query.text.is_blank())
}

// A key that changed between releases would have the server charge an unanswered query again.
test "a key is the position and the SHA-256 of the text" {
  expect Query { position: 12, text: "abc", cost: 5 }.key()
    == "12-ba7816bf8f01cfea414140de5dae2223b00361a396177a9cb410ff61f20015ad"
}

// Under the same key, the server would give a corrected query the answer to the old one.
test "a change anywhere in a long text changes the key" {
  text = "x".repeat(300)
  at = each(0..text.size)
  query = Query { position: 1, text, cost: 5 }
  expect Query { ..query, text: "{text[..at]}y{text[at + 1..]}" }.key() != query.key()
}

test "a query's source is the first one with exactly its text and cost" {
  queue = parse("5 a\n7 a\n5 A\n# again\n05  a \n7 a\n5 a\n0 a\n0 a")
  expect sources(queue, true) == [none, none, none, 1, 2, 1, none, 7]
  expect sources(queue, false) == List.filled(8, none)
}

type Line = query | comment | blank

table LineEnd | text: Str {
  lf          | "\n"
  cr_lf       | "\r\n"
  lf_cr       | "\n\r"
  cr_cr_lf    | "\r \r\n"
  cr          | "\r"
}

test "whatever ends its lines, a file is read as it was meant, or refused where a CR joins two" (
  lines: List<(Line, LineEnd)>,
) {
  var file = "", meant = List<Query>(), first_joined: Int? = none, has_text_since_lf = false
  for (line, end) in lines {
    if line is not :blank {
      if has_text_since_lf and first_joined is none { first_joined = file.count("\n") + 1 }
      has_text_since_lf = true
    }

    match line {
      :query => {
        file += "5 count"
        meant.push(Query { position: meant.size + 1, text: "count", cost: 5 })
      }
      :comment => file += "# note"
      :blank => {}
    }

    file += end.text
    if end is not :cr { has_text_since_lf = false }
  }

  read = parse(file) catch bad {
    expect bad.line_number == first_joined
    return
  }

  expect read == meant and first_joined is none
}
