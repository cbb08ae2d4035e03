// Helpers that disturb a command on a simulated machine.
import sim
import server/scenarios { CommandResult, main_host, run_command, start_command, wait }
import ./scenes { files_in, queue }

// The rest of the test runs once for each of the command's file operations, of which there must be
// fewer than `most`, with `event` just before it. Returns the command's result, and false if it
// ended without the event.
pub fn at_each_file_operation(
  most: Int,
  command: Str,
  event: concurrent fn(),
  input: Str = "",
) -> (CommandResult, Bool) {
  operation = each(1..=most)
  (result, struck) = sim.pause_at_file_operation(
    operation,
    1m,
    () => run_command(command, input: input),
    _ => event(),
  )

  if operation == most { expect struck is none }  // So no operation was left out.
  (result, struck is not none)
}

pub type Trouble = disk_fills | call_fails

pub fn cause(trouble: Trouble) {
  match trouble {
    :disk_fills => set_full(true)
    :call_fails => main_host().edit_disk(disk => { disk.failing_calls = [0] })
  }
}

pub fn end_trouble() {
  set_full(false)
  main_host().edit_disk(disk => { disk.failing_calls = [] })
}

pub fn set_full(is_full: Bool) {
  main_host().edit_disk(disk => {
    disk.fullness = if is_full { :full } else { :not_full }
  })
}

// Replaces two files, and fills the disk once the start has taken both from their paths.
pub fn start_and_fill_disk() -> CommandResult {
  queue("one", "replace v2 a; replace v3 d/x")
  start = start_command("finish app")
  while files_in("app") != "b=B d/e/y=Y" { wait(1ms) }
  set_full(true)
  result_of(start)
}

pub fn result_of(start: scenarios.HostProcess) -> CommandResult {
  exit_code = start.wait_for_exit(1m) else panic("the start hangs")
  CommandResult { exit_code, stdout: start.stdout(), stderr: start.stderr() }
}
