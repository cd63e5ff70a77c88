// The groups and sessions that processes belong to.
import error
import ./text { number, read }
import ./threads { Thread }

// A process's place in job control. `foreground` is the group that has its terminal.
pub data Standing {
  process: Int,
  parent: Int,
  group: Int,
  session: Int,
  foreground: Int,
  ignores_hang_up: Bool,
}

// Returns the standing of each process that the threads belong to.
pub fn standings(threads: [Thread]) -> List<Standing> {
  processes = threads.chunks_by(thread => thread.process).map(siblings => siblings[0].process)
  processes.map(process => parse_stat(process, read("/proc/{process}/stat")))
}

// The fields that are needed follow the process's name, which may have anything in it.
fn parse_stat(process: Int, stat: Str) -> Standing {
  fields = (stat.cut_last(')').1 else "").words().list()
  ignored = fields.get(30) else fail error.other("/proc has too little on process {process}")
  Standing {
    process,
    parent: number(fields[1]),
    group: number(fields[2]),
    session: number(fields[3]),
    foreground: number(fields[5]),
    ignores_hang_up: number(ignored) % 2 == 1,  // SIGHUP has the lowest bit.
  }
}
