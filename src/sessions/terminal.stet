// The tester's end of a console's pseudo-terminal, where it types and reads.
import error
import net
import tasks

pub type Terminal {
  connection: net.ConnId,
  pub readonly answer: List<u8> = [],  // What has been printed since the last step was typed.
  reported: Size = 0,                  // How much of that `take_output` has returned.
}

pub fn Terminal.new(connection: net.ConnId) -> Terminal { Terminal { connection } }

// Types a step and presses Enter. It's no failure if the console has gone. Output that hasn't been
// taken becomes part of the step's answer.
pub fn Terminal.send(edit self, step: Str, patience: Duration) {
  @answer.remove_range(0, @reported)
  @reported = 0
  if tasks.limit_waits(patience, () => Net.write(@connection, "{step}\r")) is not :sent | :closed {
    fail error.other("a console's terminal wouldn't take a line")
  }
}

// Reads what has arrived, and returns whether there was any.
pub fn Terminal.read_output(edit self) -> Bool {
  Net.read_some(@connection, edit @answer, 1 << 16) is :ok(count) and count > 0
}

// Returns what has been read since the last call.
pub fn Terminal.take_output(edit self) -> List<u8> {
  output = copy @answer[@reported..]
  @reported = @answer.size
  output
}

// Sets the terminal's modes to what they are. Linux then wakes each thread that's waiting for it,
// which finds nothing to read and sleeps again. Returns false if the terminal has gone.
pub fn Terminal.nudge(self) -> Bool {
  Exec.modes(@connection) is :ok(modes) and Exec.set_modes(@connection, modes) is :done
}

pub fn Terminal.close(self) { Net.close(@connection) }
