// For the tests of the server and the sender, which generate the waits that a response asks for.

// One value of a Retry-After header.
pub type RetryAfter = after(seconds: u16) | until(seconds: u16) | unreadable

pub fn RetryAfter.text(self, server_now: Moment) -> Text {
  match self {
    :after(seconds) => "{seconds}"
    :until(seconds) => time.format_http(server_now + 1s * seconds)
    :unreadable => "soon"
  }
}

// The tests' own model of what the values ask for.
pub fn longest_of(values: [RetryAfter]) -> Duration? {
  values
    .filter_map(value => match value {
      :after(seconds) | :until(seconds) => some(1s * seconds)
      :unreadable => none
    })
    .max()
}
