// These tests run the real main on a simulated machine.
import server/scenarios { CommandResult, run_command, write_file }

fn with_toy(scene: fn()) {
  scenarios.run(main, autostart: false, () => {
    expect run_command("toy init x") == CommandResult {}
    scene()
  })
}

test "a new exchange has its opening state" with scenarios {
  with_toy(() => {
    opening = "ACME trading 90..110\nBOLT trading 40..60\nCRUX trading 200..250\n"
    expect run_command("toy show x") == CommandResult { stdout: opening }
  })
}

test "a damaged record is an error" with scenarios {
  with_toy(() => {
    write_file("x/ACME", "trading 9")
    expect run_command("toy show x")
      == CommandResult { exit_code: 2, stderr: "keystrokes: the record of ACME is damaged\n" }
  })
}

// Types the lines into a console, and returns the state of ACME afterward.
fn acme_after(lines: Str) -> Text {
  expect run_command("toy console x", input: lines).exit_code == 0
  copy run_command("toy show x").stdout.lines()[0]
}

test "a console asks its questions one at a time" with scenarios {
  with_toy(() => {
    expect run_command("toy console x", input: "halt ACME\nnews\nyes\nquit\nstatus ACME\n").stdout
      == "exchange> Reason> Mark ACME as halted (news)? yes/no> Done: ACME halted 90..110\nexchange> "
  })
}

test "each command changes only its own part of a stock" with scenarios {
  with_toy(() => {
    expect acme_after("halt ACME\nnews\nyes\n") == "ACME halted 90..110"
    expect acme_after("limits ACME\n95\n120\nyes\n") == "ACME halted 95..120"
    expect acme_after("resume ACME\nall clear\nyes\n") == "ACME trading 95..120"
    expect acme_after("match ACME\nBOLT\nyes\n") == "ACME trading 40..60"
  })
}

test "a command that's refused or left unfinished changes nothing" with scenarios {
  lines = each(
    "halt ACME\nnews\nno\n",
    "halt ACME\nnews\n",
    "halt NONE\nnews\nyes\n",
    "limits ACME\n120\n95\nyes\n",
    "match ACME\nACME\nyes\n",
  )

  with_toy(() => { expect acme_after(lines) == "ACME trading 90..110" })
}

fn refusal(arguments: Str) -> Text {
  result = run_command(arguments)
  expect result.exit_code == 2 and result.stdout == ""
  result.stderr
}

test "bad scripts, schedules and budgets are refused before anything runs" with scenarios {
  files = [("ann", "halt ACME\n"), ("empty", ""), ("tabbed", "a\nb\tc\n")]
  scenarios.run(main, autostart: false, files: files.map(x => (x.0, x.1.bytes)), () => {
    expect refusal("explore").contains("give a script for each operator")
    expect refusal("explore ann bob") == "keystrokes: \"bob\": no such file or folder\n"
    expect refusal("explore ann empty") == "keystrokes: \"empty\": it has no steps\n"
    expect refusal("explore ann tabbed").contains("line 2 has a control character")
    expect refusal("explore --patience 0s ann").contains("has to be more than 0s")
    expect refusal("explore --budget 5 ann ann ann").contains("doesn't cover the 3! serial runs")
    expect refusal("replay bob:1 ann") == "keystrokes: no operator is called bob\n"
  })
}

test "a script of nothing but dividers is refused" with scenarios {
  command = each("explore", "replay ann:1")
  files = [("ann", "status ACME\n"), ("bob", "---\n---\n")]
  scenarios.run(main, autostart: false, files: files.map(x => (x.0, x.1.bytes)), () => {
    expect refusal("{command} --divider --- ann bob") == "keystrokes: \"bob\": it has no steps\n"
  })
}

test "a setup is refused for the same faults as an operator's script" with scenarios {
  command = each("explore --divider ---", "replay --divider --- ann:1")
  faulty = each("missing", "empty", "dividers", "tabbed", "long")
  files: List<(Text, Text)> = [
    ("ann", "status ACME\n"),
    ("empty", ""),
    ("dividers", "---\n"),
    ("tabbed", "a\n---\nb\tc\n"),
    ("long", "x".repeat(4096)),
  ]

  scenarios.run(main, autostart: false, files: files.map(x => (x.0, x.1.bytes)), () => {
    expect refusal("{command} --setup {faulty} ann") == refusal("{command} ann {faulty}")
  })
}

test "a budget below the number of orders of commands is refused with that number" with scenarios {
  files = [
    ("three", "status ACME\n---\n".repeat(3)),
    ("ann", "halt ACME\nnews\nyes\n---\n".repeat(40)),
    ("bob", "status ACME\n---\n".repeat(40)),
  ]

  scenarios.run(main, autostart: false, files: files.map(x => (x.0, x.1.bytes)), () => {
    expect refusal("explore --divider --- --budget 1679 three three three")
      == "keystrokes: a budget of 1679 doesn't cover the serial runs, which need 1,680\n"
    expect refusal("explore --divider --- ann bob").ends_with(" 107,507,208,733,336,176,461,620\n")
    expect refusal("explore --divider = --budget 5 ann ann ann").ends_with(" need 6\n")
  })
}

test "an empty prompt is refused" with scenarios {
  command = each("explore --prompt=", "explore --prompt=a --prompt=", "replay --prompt= ann:1")
  scenarios.run(main, autostart: false, files: [("ann", "halt ACME\n".bytes)], () => {
    expect refusal("{command} ann").contains("--prompt: can't be empty")
  })
}
