# Reviews

## 2027-01-08, at 9644b20
Four bugs were found. The program wasn't changed.

### What was tried
- 100 random sets of two or three scripts on the toy, each with a setup and about half with dividers, against a separate model: 13,688 trials, six searches at a time. The counts, outcomes and anomalies all agreed, as did the simplest schedules, which were compared where there was no divider.
- Consoles in Go, Java, C, Node, Python, interactive bash and SQLite, some with timers that fire every millisecond.
- Scripts with a byte-order mark, with CRLF, from a pipe and through links, odd paths and option values, SIGTERM and SIGKILL with a session blocked, and `nohup`.
- Two scripts of 3,000 steps, 201 operators, a step of 4,095 bytes, a state of 39 MB and a reply of 2 MB. None was slow.
- Not tried: ARM64, or any user but root.

The cases below use `steps` and `shell-exchange` from test/helpers, with `X='--exchange ./shell-exchange'`.

### Bugs, worst first
**1. Without `--prompt`, a step is typed into a session that's blocked.** Bob's question times out while ann works, and his console then waits for her lock.

    steps ann 'flock 9' 'sleep 1' 'echo ann >> state'
    steps bob 'printf "Sure?> "; read -t 0.3 a || { flock 9; read -t 0 && echo "typed while blocked" >> state; }' 'echo bob >> state'
    keystrokes replay $X ann:1,bob:1,ann:1,bob:1 ann bob

- Right: bob's second step isn't typed while he waits. SPEC.md says that "a blocked session receives no further input", and so does rule 2 of NOTES.md, whether or not prompts are named. README.md warns only of a pause that looks like a prompt, and this prompt is real.
- Seen: the step is typed, the final state has `typed while blocked`, and the code is 0. The transcript shows him blocked only after that step. `explore` counts such schedules as possible, and reports that state as an anomaly. With `--prompt '> '`, the replay stops with code 2 instead.

**2. A session that's thrown out just before its last step counts as finished, so the anomaly is missed.** Bob's step makes ann's console exit with code 0 while it waits for her confirmation.

    steps ann 'echo $$ > pid; trap "exit 0" USR1' 'rm pid; echo confirmed'
    steps bob 'test -e pid && kill -USR1 $(cat pid); sleep 0.2'
    keystrokes explore $X ann bob

- Right: code 1, with an anomaly at `ann:1,bob:1`, in which ann "exited with code 0 and 1 step left". How each session ended is part of the outcome, and she finishes in both serial runs (rule 6).
- Seen: "Every outcome matches a serial run", and code 0, with or without `--prompt 'sh> '`. `replay $X ann:1,bob:1 ann bob` shows her last step typed at a prompt, with no remark, though her console had gone. If she has a third step, the anomaly is found, but says "1 step left" when two never reached her.

**3. A script under /tmp is refused if a link leads from it to a place outside /tmp.** With the project outside /tmp:

    examples=$PWD/examples; cd "$(mktemp -d)"; ln -s "$examples/halt.txt" .
    keystrokes explore halt.txt "$examples/limits.txt"

- Right: README.md's first report, and code 1. The user named a file that they can read, and such a link works in a folder outside /tmp.
- Seen: `"halt.txt": access is denied`, code 2, and advice to edit package.stet. The same goes for `--setup`, and for a link to the scripts' folder.

**4. A console's last words are left out of the transcript if they have no newline and it exits with code 0.**

    steps ann 'test -e busy && printf Refused || printf Done; exit'
    steps bob ': > busy' 'rm busy'
    keystrokes explore $X --replies ann bob

- Right: the anomaly shows `ann | Refused`. That isn't a prompt, it was printed before the hang-up, and it's all that makes this outcome differ.
- Seen: the anomaly is reported, but has no reply of ann's, so nothing says what went wrong.

### For the owner to decide
Each of these looks deliberate, and each was seen to mislead or stop a search.
- **A setup's save can be lost without a word.** With the setup `trap '' HUP; trap 'echo one >> state; sleep 2; /bin/echo two >> state' EXIT` and `--patience 1s`, the console is killed halfway through its save. Every trial then starts from half of the opening state, and the code is 0. The same goes for a save that crashes with SIGSEGV, and for a console that would save at the end of its input but dies of SIGHUP. Should a setup that's killed by anything but SIGHUP fail?
- **A plain Java console fails as a setup, at random.** One that just reads lines until its input ends failed 20 of 30 replays with "the setup failed: exited with code 129", and a search stopped at its third trial. That's the JVM's usual answer to SIGHUP. It bears on the first open question in NOTES.md. Should 129 count as being hung up?
- **A console that hangs on its way out is passed as sound,** despite rule 9. With ann's `trap '' HUP; trap 'test -e busy && sleep 1000' EXIT` and bob's `: > busy` and `rm busy`, she hangs only in the race. The report says "Every outcome matches a serial run". Should being killed after `--patience` be an ending?
- **That same kill makes false anomalies, with no remark.** With ann's `trap '' HUP; trap 'until flock -n 9; do sleep 0.05; done; /bin/echo ann >> state' EXIT` and bob's `flock 9` and `echo bob >> state`, the report shows her write as lost, and doesn't say that the tester killed her.
- **Sound exchanges get anomalies for waits that the tester can't follow.** A lock made with `mkdir`, or a retry that closes its file between tries, "gave no prompt in time". Two consoles that would back out with `flock -w 0.2` are "deadlocked". README.md says so, but the report doesn't.
- **Without `--prompt`, a console that listens during a pause after `90 -> ` gets its next step early,** as README.md says, with no warning in the report.
- **`--patience` also limits `init` and `show`,** which no page says. README.md advises a short one for consoles that retry, but with 500ms an `init` of one second stops the search.
