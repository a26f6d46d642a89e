// Matches the start of a line of JSON against a form. In a form, `#` stands for a number, `@` for a
// time, `~` for a case's name and `$` for any text. Every other character stands for itself.

const number_bytes = ascii_set("0123456789-.")
const time_bytes = ascii_set("0123456789-.+:TZ")
const name_bytes = ascii_set_where(c => c is 'a'..='z' | '_')

// Whether a line of this form could begin with these bytes, or be just them.
pub fn can_start_with(form: Str, line: [u8]) -> Bool {
  var at = 0
  for mark in form.bytes {
    if at == line.size { break }

    at = match mark {
      '#' => line.skip(at, number_bytes)
      '@' => line.skip(at, time_bytes)
      '~' => line.skip(at, name_bytes)
      '$' => end_of_text(line, at)
      else => if line[at] == mark { at + 1 } else { return false }
    }
  }

  at == line.size
}

// Where the quote that closes a JSON string is, or else the line's end.
fn end_of_text(line: [u8], from: Size) -> Size {
  var is_escaped = false
  for at in from..line.size {
    if line[at] == '"' and not is_escaped { return at }
    is_escaped = line[at] == '\\' and not is_escaped
  }

  line.size
}
