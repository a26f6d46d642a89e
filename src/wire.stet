// Sends HTTP requests, and recovers a response's headers from the connection if need be.
//
// The usual client returns no headers at all if they break off, or are wrong about how the body is
// sent. They may still ask for a wait, so a tap below that client keeps what it reads.
import client
import net { Conn, Net }
import web

// The usual client gives up on headers that are longer than this.
const max_head_bytes = 256 << 10

// Each request has a connection of its own, and nothing is logged for one that fails.
pub data TappedClient {}

pub TappedClient is Http {
  fn send(self, url: Url, via: web.Route, request: web.Request) -> Http.send {
    var tap = Tap {}
    sent = with Net = edit tap, Http = client.new_pool(quiet: true) { Http.send(url, via, request) }
    match take sent {
      :ok(:response(response)) => :ok(:response(with_recovered_headers(response, tap.received)))
      other => other
    }
  }

  forward send_listed, send_public, count_try, wait_to_retry, new_call, read, write, finish, close
  forward socket_headers, accept_socket, run_socket, close_socket
  forward receive, send_message, unsent_bytes, wait_until_sent
}

// A provider of `Http` can return nothing but a `web.Response`, so broken headers are noted in its
// `end`. That field is free: the usual client leaves it `complete` for a `status_only` request.
const headers_broke_off: web.BodyEnd = :broke_off(:bad_headers)

// Whether the response's headers arrived to their end. If they broke off, a `TappedClient` gives
// the lines that came before the break.
pub fn has_all_headers(response: web.Response) -> Bool { response.end != headers_broke_off }

fn with_recovered_headers(take response: web.Response, received: [u8]) -> web.Response {
  // Headers that the usual client has read include at least the status line.
  if not response.headers.head.is_empty() { return response }

  head = read_head(received)
  response.headers = head.headers
  if not head.is_whole { response.end = headers_broke_off }
  response
}

// `received` is the start of what has been read, after any TLS is undone.
type Tap { received: List<u8> = [] }

fn Tap.keep(edit self, bytes: [u8]) {
  @received.extend(bytes.first_items(max_head_bytes - @received.size))
}

Tap is Net {
  fn read(edit self, c: Conn, edit into: List<u8>, max_bytes: Int) -> Net.read {
    start = into.size
    outcome = Net.read(c, edit into, max_bytes)
    @keep(into[start..])
    outcome
  }

  fn read_some(edit self, c: Conn, edit into: List<u8>, max_bytes: Int) -> Net.read_some {
    start = into.size
    outcome = Net.read_some(c, edit into, max_bytes)
    @keep(into[start..])
    outcome
  }

  forward listen, listen_as, accept, connect, connect_public
  forward write, write_pieces, write_counted, write_some, bytes_written, unacked_bytes
  forward peek, wait_for_any, wait_for_close, peer_key, is_open, keep_open, attach_to_task
  forward cancel_on_close, cancel_holder, shutdown, close, reset_on_close
}

data Head { headers: web.Headers, is_whole: Bool }

// A 1xx response is only a notice, and the final response comes after it.
fn is_final_status_line(line: Str) -> Bool {
  if not line.starts_with("HTTP/") { return false }
  code = line.words().get(1) else return false
  not code.starts_with("1")
}

// Reads the final response's headers, and passes over any line that's unfinished or isn't a header.
fn read_head(received: [u8]) -> Head {
  text = received.cut_last('\n').0.utf8_lossy()
  var fields = List<(Str, Text)>(), is_final = false, is_whole = false
  for whole_line in text.split('\n') {
    line = whole_line.trim_suffix("\r")
    if not is_final {
      is_final = is_final_status_line(line)
    } else if line.is_empty() {
      is_whole = true
      break
    } else if line[0] is ' ' | '\t' and not fields.is_empty() {
      fields[fields.size - 1].1.add(line)  // It continues the line above.
    } else if line.cut(':') is (name, some(value)) {
      fields.push((name.trim(), value))
    }
  }

  Head { headers: web.Headers.of(fields.map(field => (field.0, field.1.trim()))), is_whole }
}
