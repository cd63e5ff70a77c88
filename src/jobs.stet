// Which of a session's processes can be kept frozen as it's hung up, without changing their fate.
import ./procfs { Standing }

// Picks the jobs that can't. When the last parent of a background job ends, Linux sends the job
// SIGHUP if any of it is stopped. And a shell that runs on would see its foreground job stop, and
// end without it.
pub fn must_run(console: Standing, processes: [Standing]) -> List<Standing> {
  jobs = processes.filter(each => each.session == console.session and each.group != console.group)
  background = jobs.filter(each => each.group != console.foreground)
  has_running_shell = console.ignores_hang_up or jobs.any(each => {
    each.group == console.foreground and background.any(shell => shell.process == each.parent)
  })

  if has_running_shell { jobs } else { background }
}
