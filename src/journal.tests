import format { Flat }
import system { FakeDisk }
import ./address { Address }
import ./entry { Damaged, Ending, Request, Reuse }
import ./ledger
import ./queries { Query }

with Fs, Disk, FileInfo, FileControl = FakeDisk.new()

const path = "book/ledger.jsonl"
const query = Query { position: 1, text: "count", cost: 30 }
const request = Request { query: Flat(query), timeout: 5s }
const sent = `{"sent":{"position":1,"text":"count","cost":30,"timeout_ms":5000}}`
const server = `{"server":"http://noise"}`

const answered = `{"ended":{"outcome":{"answered":"4.5"},"at":"1970-01-01T00:00:00.000Z","grace_ms":0,"wait_ms":2000}}`

const reused = `{"reused":{"position":2,"text":"count","cost":30,"source":1}}`

fn history_of(contents: Str) -> History {
  io.make_folders("book")
  io.save(path, contents)
  open("book").1
}

fn save_all(entries: [Entry]) {
  var (journal, _) = open("book")
  for entry in entries { journal.save(entry) }
}

// As a run does that's killed between a write and its sync.
fn add_without_sync(line: Str) {
  var log = io.open_appender(path)
  log.add(line)
}

test "what one run saves, the next one reads" {
  ending = Ending { outcome: :answered("4.5"), at: Moment.epoch(), grace: 0s, wait: 2s }
  save_all([:sent(request), :ended(ending)])

  expect io.read_text(path) == "{sent}\n{answered}\n"
  (_, history) = open("book")
  expect history.ledger.answers == [ledger.Answer { query, value: "4.5" }]
  expect history.request_endings == [ending] and history.cut_off is none
}

test "a request with no ending may have been charged" {
  history = history_of("{sent}\n")
  expect history.cut_off == request and history.ledger.held == [query] and history.ledger.spent == 0
}

test "an older ledger's requests have no timeout" {
  history = history_of(`{"sent":{"position":1,"text":"count","cost":30}}` + "\n")
  expect history.cut_off == Request { ..request, timeout: 0s }
}

test "a ledger belongs to the last server that it names" {
  expect history_of("{sent}\n{answered}\n").address is none

  history = history_of("{server.replace("noise", "trial")}\n{sent}\n{answered}\n{server}\n")
  expect history.address == Address("http://noise") and history.ledger.spent == 30
}

test "forgetting covers the waits before it, and loses no request" {
  forgot = `{"forgot_waits":"1970-01-01T00:00:01.000Z"}`
  busy = answered.replace(`{"answered":"4.5"}`, `"had_no_effect"`)
  history = history_of("{sent}\n{busy}\n{forgot}\n{sent}\n{answered}\n")
  expect history.forgotten == 1 and history.request_endings.size == 2 and history.ledger.spent == 30
  expect history_of("{sent}\n{forgot}\n") fails Damaged { line_number: 2 }
}

test "a try that sent nothing is no request, and leaves an earlier one and its hold as they were" {
  lost = answered.replace(`{"answered":"4.5"}`, `"maybe_charged"`)
  unsent = answered.replace(`{"answered":"4.5"}`, `"not_sent"`)
  expect history_of("{sent}\n{unsent}\n") == history_of("")
  expect history_of("{sent}\n{lost}\n{sent}\n{unsent}\n") == history_of("{sent}\n{lost}\n")
}

test "a reused answer is read back, and isn't a request" {
  repeat = Query { ..query, position: 2 }
  _ = history_of("{sent}\n{answered}\n")
  save_all([:reused(Reuse { query: Flat(repeat), source: 1 })])
  expect io.read_text(path) == "{sent}\n{answered}\n{reused}\n"

  (_, history) = open("book")
  expect history.ledger.answers[1] == ledger.Answer { query: repeat, value: "4.5", source: 1 }
  expect history.ledger.spent == 30 and history.request_endings.size == 1
}

test "a ledger is read back however much it has spent" {
  most = Int.max_value()
  history = history_of("{sent.replace("30", "{most}")}\n{answered}\n")
  expect history.ledger.spent == most
}

test "an unfinished entry is cut off" {
  expect history_of("{sent}\n{answered[..each(0..=answered.size)]}").cut_off == request
  expect io.read_text(path) == "{sent}\n"
}

test "a last line that has zeros, or is cut short and then ended, is damage" {
  size = each(1..answered.size)
  zeros = "\u{0}".repeat(size)
  last = each("{zeros}{answered[size..]}\n", answered[..size] + zeros, "{answered[..size]}\n")
  expect_damage("{sent}\n{last}", 2)
}

test "an end that isn't the start of just one entry is damage" {
  last = each(
    "oops",
    " ",
    "\n",
    "{answered}\r",
    answered + server,
    answered[..33] + server,
    `{"unknown":1`,
    `{"ended":{"unknown":1`,
    `{"ended":      `,
    `{"ended":{"outcome":"had_no_effect","at":"1970-      `,
  )
  expect_damage("{sent}\n{last}", 2)
}

fn expect_damage(contents: Str, line_number: Int) {
  expect history_of(contents) fails Damaged { line_number }
  expect peek("book") fails Damaged { line_number }
  expect io.read_text(path) == contents
}

test "any other damage is refused, and left as it is" {
  (contents, line_number) = each(
    ("oops\n{answered}\n", 1),
    ("\n{sent}\n", 1),
    ("{answered}\n", 1),
    ("{sent}\n{sent}\n", 2),
    ("{sent}\n{server}\n{answered}\n", 2),
    ("{server}\n{answered}\n", 2),
    ("{server}\n{sent}\n{answered}\n{answered}\n", 4),
    ("{sent}\n\{\"unknown\":1}\n", 2),
    ("{sent}\n{answered}\n{sent}\n{answered}\n", 3),
    ("{sent.replace("30", "-30")}\n", 1),
    ("{reused}\n", 1),
    ("{sent}\n{reused}\n", 2),
    ("{sent}\n{answered}\n{reused}\n{reused}\n", 4),
    ("{sent}\n{answered}\n{reused.replace("30", "0")}\n", 3),
    ("{sent}\n{answered}\n{reused.replace("count", "sum x")}\n", 3),
    ("{sent}\n{answered}\n{reused.replace(":1", ":0")}\n", 3),
    ("{sent}\n{answered}\n{reused.replace(":1", ":2")}\n", 3),
  )
  expect_damage(contents, line_number)
}

test "what a run has read survives a power cut, even if the last run never synced it" {
  save_all([:sent(request)])
  add_without_sync("{answered}\n")
  expect open("book").1.ledger.spent == 30

  Disk.restart(0)  // All that isn't synced is lost.
  expect open("book").1.ledger.spent == 30
}

test "a sync that fails as the ledger is opened removes no whole entry" {
  save_all([:sent(request)])
  add_without_sync("{answered}\n{server[..each(0, 5)]}")
  Disk.syncs_before_failure = 1  // The first is the folder's.
  expect open("book") fails io.Error { path: "book/ledger.jsonl", .. }
  expect io.read_text(path) == "{sent}\n{answered}\n"
}

test "a ledger that's open can't be opened again" {
  _first = open("book")
  expect open("book") fails io.Error { reason: :busy, .. }
}

test "a peek finds what opening would, and leaves an unfinished entry where it is" {
  last = "{answered}\n"
  contents = "{server}\n{sent}\n{last[..each(0..=last.size)]}"
  io.make_folders("book")
  io.save(path, contents)

  found = peek("book")
  expect io.read_text(path) == contents and found == open("book").1
}

test "a peek makes no ledger and no folder" {
  expect peek("book") is none and not io.exists("book")

  io.make_folders("book")
  expect peek("book") is none and not io.exists(path)
}

test "a ledger that's open can be peeked at" {
  var (journal, _) = open("book")
  journal.save(:sent(request))
  expect peek("book")?.cut_off == request
}

// ## Any damage

data Purchase { text: Text, cost: u32 }

fn ledger_of(purchases: [Purchase]) -> List<u8> {
  var lines = "{server}\n"
  for index, purchase in purchases {
    bought = Query { position: index + 1, text: purchase.text, cost: Int(purchase.cost) }
    lines += line_for(:sent(Request { ..request, query: Flat(bought) })) + "{answered}\n"
  }

  lines.into_bytes()
}

// A run of bytes is overwritten, or else each line end in that run is.
data Damage { from: u16, size: u16, is_only_line_ends: Bool }

test "opening only removes the undamaged start of one entry, and says so" (
  purchases: List<Purchase>,
  lost_bytes: u8,
  damage: Damage,
) {
  written = ledger_of(purchases)
  undamaged = written[..max(written.size - lost_bytes, 0)]
  filler: u8 = each(0, '\r', 0xff)
  from = Int(damage.from) % written.size
  var found = copy undamaged
  for at in from..min(from + damage.size, found.size) {
    if found[at] == '\n' or not damage.is_only_line_ends { found[at] = filler }
  }

  io.make_folders("book")
  io.save(path, found)
  _ = open("book") catch Damaged(_) {
    expect found != undamaged and io.read(path) == found and Log.line.calls.is_empty()
    return
  }

  kept = io.read(path)
  removed = found[kept.size..]
  expect found.starts_with(kept) and (kept.is_empty() or kept.last() == '\n')
  expect removed == undamaged[kept.size..] and not removed.has('\n')
  expect Log.line.calls.size == if removed.is_empty() { 0 } else { 1 }
}
