// These tests run the real main on a simulated machine.
import server/scenarios { CommandResult, run_command, write_file }

fn with_toy(scene: fn()) {
  scenarios.run(main, autostart: false, () => {
    expect run_command("toy init x") == CommandResult {}
    scene()
  })
}

test "a new exchange has its opening state" with scenarios {
  with_toy(() => {
    opening = "ACME trading 90..110\nBOLT trading 40..60\nCRUX trading 200..250\n"
    expect run_command("toy show x") == CommandResult { stdout: opening }
  })
}

test "a damaged record is an error" with scenarios {
  with_toy(() => {
    write_file("x/ACME", "trading 9")
    expect run_command("toy show x")
      == CommandResult { exit_code: 2, stderr: "keystrokes: the record of ACME is damaged\n" }
  })
}
