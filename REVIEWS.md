# Reviews

## 2027-01-08, at 9644b20
Four bugs were found. The program wasn't changed.

### What was tried
- 100 random sets of two or three scripts on the toy, each with a setup and about half with dividers, against a separate model: 13,688 trials, six searches at a time. The counts, outcomes and anomalies all agreed, as did the simplest schedules, which were compared where there was no divider.
- Consoles in Go, Java, C, Node, Python, interactive bash and SQLite, some with timers that fire every millisecond.
- Scripts with a byte-order mark, with CRLF, from a pipe and through links, odd paths and option values, SIGTERM and SIGKILL with a session blocked, and `nohup`.
- Two scripts of 3,000 steps, 201 operators, a step of 4,095 bytes, a state of 39 MB and a reply of 2 MB. None was slow.
- Not tried: ARM64, or any user but root.

The cases below use `steps` and `shell-exchange` from test/helpers, with `X='--exchange ./shell-exchange'`.

### Bugs, worst first
**1. Without `--prompt`, a step is typed into a session that's blocked.** Bob's question times out while ann works, and his console then waits for her lock.

    steps ann 'flock 9' 'sleep 1' 'echo ann >> state'
    steps bob 'printf "Sure?> "; read -t 0.3 a || { flock 9; read -t 0 && echo "typed while blocked" >> state; }' 'echo bob >> state'
    keystrokes replay $X ann:1,bob:1,ann:1,bob:1 ann bob

- Right: bob's second step isn't typed while he waits. SPEC.md says that "a blocked session receives no further input", and so does rule 2 of NOTES.md, whether or not prompts are named. README.md warns only of a pause that looks like a prompt, and this prompt is real.
- Seen: the step is typed, the final state has `typed while blocked`, and the code is 0. The transcript shows him blocked only after that step. `explore` counts such schedules as possible, and reports that state as an anomaly. With `--prompt '> '`, the replay stops with code 2 instead.

**2. A session that's thrown out just before its last step counts as finished, so the anomaly is missed.** Bob's step makes ann's console exit with code 0 while it waits for her confirmation.

    steps ann 'echo $$ > pid; trap "exit 0" USR1' 'rm pid; echo confirmed'
    steps bob 'test -e pid && kill -USR1 $(cat pid); sleep 0.2'
    keystrokes explore $X ann bob

- Right: code 1, with an anomaly at `ann:1,bob:1`, in which ann "exited with code 0 and 1 step left". How each session ended is part of the outcome, and she finishes in both serial runs (rule 6).
- Seen: "Every outcome matches a serial run", and code 0, with or without `--prompt 'sh> '`. `replay $X ann:1,bob:1 ann bob` shows her last step typed at a prompt, with no remark, though her console had gone. If she has a third step, the anomaly is found, but says "1 step left" when two never reached her.

**3. A script under /tmp is refused if a link leads from it to a place outside /tmp.** With the project outside /tmp:

    examples=$PWD/examples; cd "$(mktemp -d)"; ln -s "$examples/halt.txt" .
    keystrokes explore halt.txt "$examples/limits.txt"

- Right: README.md's first report, and code 1. The user named a file that they can read, and such a link works in a folder outside /tmp.
- Seen: `"halt.txt": access is denied`, code 2, and advice to edit package.stet. The same goes for `--setup`, and for a link to the scripts' folder.

**4. A console's last words are left out of the transcript if they have no newline and it exits with code 0.**

    steps ann 'test -e busy && printf Refused || printf Done; exit'
    steps bob ': > busy' 'rm busy'
    keystrokes explore $X --replies ann bob

- Right: the anomaly shows `ann | Refused`. That isn't a prompt, it was printed before the hang-up, and it's all that makes this outcome differ.
- Seen: the anomaly is reported, but has no reply of ann's, so nothing says what went wrong.

### For the owner to decide
Each of these looks deliberate, and each was seen to mislead or stop a search.
- **A setup's save can be lost without a word.** With the setup `trap '' HUP; trap 'echo one >> state; sleep 2; /bin/echo two >> state' EXIT` and `--patience 1s`, the console is killed halfway through its save. Every trial then starts from half of the opening state, and the code is 0. The same goes for a save that crashes with SIGSEGV, and for a console that would save at the end of its input but dies of SIGHUP. Should a setup that's killed by anything but SIGHUP fail?
- **A plain Java console fails as a setup, at random.** One that just reads lines until its input ends failed 20 of 30 replays with "the setup failed: exited with code 129", and a search stopped at its third trial. That's the JVM's usual answer to SIGHUP. It bears on the first open question in NOTES.md. Should 129 count as being hung up?
- **A console that hangs on its way out is passed as sound,** despite rule 9. With ann's `trap '' HUP; trap 'test -e busy && sleep 1000' EXIT` and bob's `: > busy` and `rm busy`, she hangs only in the race. The report says "Every outcome matches a serial run". Should being killed after `--patience` be an ending?
- **That same kill makes false anomalies, with no remark.** With ann's `trap '' HUP; trap 'until flock -n 9; do sleep 0.05; done; /bin/echo ann >> state' EXIT` and bob's `flock 9` and `echo bob >> state`, the report shows her write as lost, and doesn't say that the tester killed her.
- **Sound exchanges get anomalies for waits that the tester can't follow.** A lock made with `mkdir`, or a retry that closes its file between tries, "gave no prompt in time". Two consoles that would back out with `flock -w 0.2` are "deadlocked". README.md says so, but the report doesn't.
- **Without `--prompt`, a console that listens during a pause after `90 -> ` gets its next step early,** as README.md says, with no warning in the report.
- **`--patience` also limits `init` and `show`,** which no page says. README.md advises a short one for consoles that retry, but with 500ms an `init` of one second stops the search.

## 2027-01-08, second review, at 4482503
Four more bugs were found, numbered on from those above. The program hasn't changed since that review, and wasn't changed in this one.

### What was tried
- 60 random sets of two or three scripts that mix flock, fcntl and open-file locks, shared and exclusive, with byte ranges, upgrades and early exits, against a separate model. Of the 1,945 trials, 571 had a blocked session. The number tried, the number of schedules for each outcome, who blocked whom and the exit codes all agreed.
- Hang-ups and prompts, compared with the same console on a plain pseudo-terminal that's closed after the last step.
- Ctrl-C and Ctrl-Z at a real terminal, at random moments. All 30 Ctrl-Cs gave a report and code 130.
- An `init` or `show` that fails or leaves a process behind, SQLite in WAL mode, a console under strace, pools of threads, and odd terminal modes.
- Links, pipes and very deep folders in the exchange's folder, odd values of TMPDIR, closed or full standard streams, and inherited signals and descriptors. Nothing outside the folder was removed.
- 5,000 trials with a limit of 64 open files. They took ten times as long as 500, in the same memory.
- Not tried: ARM64, or any user but root.

The cases use `steps`, `shell-exchange` and `$X` as above.

### Bugs, worst first
**5. The hang-up kills a background job that a real hang-up leaves alone, so its write is lost and the anomaly is missed.** The job is in a process group of its own, as any that's run by `timeout` is.

    steps ann 'n=$(wc -l < state)' 'timeout 60 sh -c "sleep 0.2; echo $n >> state" &'
    keystrokes explore $X ann ann

- Right: the serial state is `0` and `1`, there's an anomaly with `0` twice, and the code is 1. README.md says that what a session has started "gets `--patience` to end". On a plain pseudo-terminal the job outlives the hang-up, and writes. With `setsid` before `timeout`, the tester finds the anomaly.
- Seen: every state is empty, "Every outcome matches a serial run", and code 0, with no remark. The write is lost even if the console survives SIGHUP, by `trap '' HUP`, though not if its last step is `exit`. In a `--setup` it's lost too, so the operators start from the wrong state.

**6. A real prompt isn't seen while one of the session's processes waits for that session's own lock.** Ann holds a lock across a question, and her audit writer queues behind it.

    steps ann 'flock 9; flock lock9 echo audit >> state &' 'echo ann >> state; flock -u 9; wait'
    keystrokes replay $X --patience 2s ann:1 ann

- Right: both steps are typed, and the state is `ann` and `audit`, as on a plain pseudo-terminal. By README.md she's at a prompt, since she's asleep and waiting for her terminal, and she isn't blocked, since no other session holds the lock.
- Seen: the transcript shows her prompt and then "gave no prompt in time". Her second step is never typed, and the state is empty. `--prompt 'sh> '` doesn't help. `explore` stops with code 2 at its first serial run, or reports a false anomaly if the writer starts only in a race.

**7. Ctrl-Z, and `fg` after longer than `--patience`, can make a sound console look hung.**

    steps ann 'sleep 1; seq 30000; echo ann >> state'
    keystrokes replay $X --patience 3s ann:1 ann & sleep 0.5; kill -STOP $!; sleep 4; kill -CONT $!; wait

- Right: the state `ann`, as without the pause. `--patience` is how long the console may take, and it was the tester that stood still.
- Seen: "gave no prompt in time", an empty state, and code 0. It happens on the toy too. README.md's first search, with no options, was suspended for 11 seconds by Ctrl-Z, and 3 of 40 runs then stopped with code 2. Two said that "the exchange doesn't repeat itself", and one that its `show` had timed out.

**8. An exchange whose output goes through `tee` or `sort` is refused, always or at random.**

    sed 's/^cd .*/&; exec > >(tee -a log)/' shell-exchange > logged; chmod +x logged
    steps ann 'echo ann >> state'
    keystrokes replay --exchange ./logged ann:1 ann

- Right: the state `ann`, and code 0. README.md says that any program will do if it keeps its state in the folder and has the three commands. This one's `init` exits with 0, and its `tee` ends by itself a moment later.
- Seen: `the exchange's init failed: "./logged": its output may be truncated`, and code 2, in 20 of 20 replays. With just `show) exec > >(sort); cat state`, 54 of 100 replays failed in that way, and the rest were right.

### For the owner to decide
- **A race that breaks `show` stops the search, and its schedule isn't given.** With `n=$(wc -l < state)` and `echo $n >> state` for both operators, and a `show` that exits with 1 on a repeated line, the report says "Every outcome so far matches a serial run". Then come "the exchange's show failed" and code 2, with no schedule or transcript to replay. No page mentions this stop. Should a state that can't be shown be an anomaly?
- **A console that crashes as it's hung up is passed as sound.** With ann's `trap '' HUP; trap 'test -e busy && kill -SEGV $$' EXIT` and bob's `: > busy` and `rm busy`, she crashes only in the race, and the code is 0. Should that be an ending, like the hang in the first review's list?
- **A console with many idle threads gives "no prompt in time",** though it's waiting for its terminal. With 100 Python threads that each wake every 100 ms, that happened in two of three replays, and with 200 in all three. With 64 it didn't happen. README.md says that a console has to be "asleep", but not how still.
- **Throwing out a blocked session with SIGTERM makes a false deadlock.** Ann has `flock 9` and `kill $(cat pid); flock 8`, and bob has `flock 8; echo $$ > pid; flock 9`. At `ann:1,bob:1,ann:1` both are "deadlocked", where bob would really have died and freed her. README.md's rule on cycles of waits covers this, but it names only timeouts and the kernel's check.
- **Without `--prompt`, a notice is shown after a step that it came before.** If bob's step prints "ACME was halted" and a new prompt on ann's terminal, the transcript has her confirming first, and being told afterwards. With `--prompt` the order is right.
- **An anomaly can look just like a serial outcome.** The states `ACME` and `ACME ` differ, but the report drops spaces at the end of a line.
- **Two refusals are on no page:** a script that isn't UTF-8, and an `init` that leaves a daemon running. The second gets bug 8's message, even if the daemon's output goes to /dev/null.
