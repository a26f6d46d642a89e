test "any entries read back as they were written" (entries: List<Entry>) {
  contents = entries.map(entry => line_for(entry)).join("")
  expect read_entries(without_unfinished_entry(contents)) == entries
}

// This fails if `line_forms` lacks a form that's written today.
test "any entry that's cut short is dropped" (entry: Entry) {
  line = line_for(entry)
  for size in 0..line.size {
    expect without_unfinished_entry(line.bytes[..size]).is_empty()
  }
}

test "an entry may be cut inside a character or an escape, or be an older ledger's" {
  line = `{"sent":{"position":1,"text":"Zoë 😀 \"a\" \u0001 \\","cost":30}}`
  expect without_unfinished_entry(line.bytes[..each(0..=line.size)]).is_empty()
}
