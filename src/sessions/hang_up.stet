// Ends a session as an operator would by closing their window, and in the same way every time.
import /src/polling { retry, wait_until }
import /src/procfs/jobs { Standing, standings }
import /src/procfs/threads { are_unchanged }
import ./processes { Processes }
import ./session { Session }

// Linux ends the input first, and only then sends SIGHUP to the console, and if that dies, to its
// foreground job. So they're frozen meanwhile, or each would race with its signal.
pub fn hang_up(edit session: Session, patience: Duration) {
  edit processes = session.processes
  processes.freeze(patience)
  thaw_jobs(edit processes)
  stopped = processes.console_threads(retry(() => processes.threads()))
  session.terminal.close()

  // Linux continues the console, unless it has given up its terminal. To do so again would undo a
  // stop of its own.
  if are_unchanged(stopped) {
    processes.thaw_one(processes.console)
  } else {
    processes.note_thawed(processes.console)
  }

  _ = wait_until(patience, () => {
    processes.console_threads(processes.threads()).all(thread => thread.state is not :running)
  })

  processes.thaw()
}

// Thaws the jobs that a hang-up would harm just because they're frozen.
fn thaw_jobs(edit processes: Processes) {
  if processes.frozen.all(process => process == processes.console) { return }
  members = retry(() => standings(processes.threads()))
  console = members.first_where(each => each.process == processes.console) else return
  for job in reverse must_run(console, members) { processes.thaw_one(job.process) }
}

// When the last parent of a background job ends, Linux sends the job SIGHUP if any of it is
// stopped. And a shell that runs on would see its foreground job stop, and end without it.
fn must_run(console: Standing, processes: [Standing]) -> List<Standing> {
  jobs = processes.filter(each => each.session == console.session and each.group != console.group)
  background = jobs.filter(each => each.group != console.foreground)
  has_running_shell = console.ignores_hang_up or jobs.any(each => {
    each.group == console.foreground and background.any(shell => shell.process == each.parent)
  })

  if has_running_shell { jobs } else { background }
}
