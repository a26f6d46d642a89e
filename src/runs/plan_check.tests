// Checks a run against the plan that was made just before it.
import server/scenarios { CommandResult, Peers, main_host, read_file }
import ./command { Command }
import ./ledger_file { saved_ledger }
import ./output { PlanRow, planned_time, rows_of_plan, spending_of_run }
import ./scene { NoisyServer }

with scenarios, Peers = NoisyServer {}

pub fn expect_run_to_keep_to_plan(command: Command) {
  (earlier, started) = (Peers.keys.size, Clock.monotonic())
  planned = plan_without_effect(command)
  real = command.run()
  expect real.exit_code == planned.exit_code
  if real.exit_code == 2 {
    expect real == planned
    return
  }

  rows = rows_of_plan(planned.stdout)
  to_send = rows.filter(row => row.will_send)
  expect Peers.keys[earlier..] == to_send.map(row => row.spending.query.key())
  expect spending_of_run(real.stdout) == rows_to_answer(rows, command).map(row => row.spending)
  if to_send.last() is some(last) { expect last.remaining == remaining_of(command.budget) }

  last_sent = Peers.arrivals[earlier..].last() else started
  expect (last_sent - started - planned_time(planned.stderr)).abs() < 1s
}

// Plans the command's run, and expects that to send nothing and leave the disk alone.
fn plan_without_effect(command: Command) -> CommandResult {
  (changes, requests) = (disk_changes(), Peers.keys.size)
  planned = Command { ..command, plan: true }.run()
  expect disk_changes() == changes and Peers.keys.size == requests
  planned
}

// A run stops at the first query that isn't answered, to be sent, or a repeat to be reused.
fn rows_to_answer(rows: [PlanRow], command: Command) -> [PlanRow] {
  file = read_file(command.file) else panic("there's no file")
  lines = file.lines()
  for index, row in rows {
    will_reuse = command.reuse and lines[..index].has(lines[index])
    if row.state != "answered" and not row.will_send and not will_reuse { return rows[..index] }
  }

  rows
}

fn remaining_of(budget: Int) -> Int {
  accounts = saved_ledger()
  budget - accounts.spent - accounts.held_total()
}

pub fn disk_changes() -> Int { main_host().edit_disk(disk => disk.changes_tried) }
