// The command line that a test gives the program.
import shlex
import server/scenarios {
  CommandResult, HostProcess, peer_address, run_command, start_command, wait,
}

with scenarios

pub type Target = peer(name: Text) | url(Text)

// There's a field for each option. One that's none or false is left off the line.
pub data Command {
  file: Text = "queries",
  server: Target = :peer("noise"),
  ledger: Text = "book",
  budget: Int = 100,
  limit: Int = 2,
  window: Duration = 60s,
  timeout: Duration? = none,
  tries: Int? = none,
  moved: Bool = false,
  forget_wait: Bool = false,
  reuse: Bool = false,
  plan: Bool = false,
}

pub const usual = Command {}

// Nothing listens at this address.
pub const offline_url = "http://127.0.0.1:9"
pub const offline = Command { server: :url(offline_url), limit: 1, tries: 1 }

fn Command.line(self) -> Text {
  url = match @server {
    :peer(name) => peer_address(name)
    :url(url) => url
  }

  var line = "{@file} --server {url} --ledger {shlex.join([@ledger])}"
  line += " --budget {@budget} --limit {@limit} --window {@window}"
  if @timeout is some(timeout) { line += " --timeout {timeout}" }
  if @tries is some(tries) { line += " --tries {tries}" }
  if @moved { line += " --moved" }
  if @forget_wait { line += " --forget-wait" }
  if @reuse { line += " --reuse" }
  if @plan { line += " --plan" }
  line
}

pub fn Command.run(self) -> CommandResult { run_command(@line()) }

pub fn Command.start(self) -> HostProcess { start_command(@line()) }

pub fn Command.kill_after(self, time: Duration) {
  process = @start()
  wait(time)
  process.signal(:kill)
  _ = process.wait_for_exit(1s)
}
