# Every Order of Keystrokes

Runs a few operators' console scripts in different interleavings against a test exchange, and reports the outcomes that no one-at-a-time run produces, each with the simplest schedule that it found.

It needs Linux 5.14 or later on x86-64 or ARM64, and the right to inspect its own children in /proc. The toy exchange needs `flock`, from util-linux.

## Running it
    stet build -o tmp/keystrokes
    tmp/keystrokes explore examples/halt.txt examples/limits.txt

A script is a file with one step on each line, typed just as it's written, and its operator is named after the file. Here one halts a stock while another amends its limits, and the amendment is lost:

    Serial outcome 1, from 2 schedules. Simplest: halt:3,limits:4
      ACME halted 95..120
      BOLT trading 40..60
      CRUX trading 200..250

    Anomaly 1, from 33 schedules. Simplest: halt:1,limits:4,halt:2
      halt   | exchange> halt ACME
      limits | exchange> limits ACME
      limits | Lower limit> 95
      limits | Upper limit> 120
      limits | Set the limits of ACME to 95..120? yes/no> yes
      limits | Done: ACME trading 95..120
      halt   | Reason> news pending
      halt   | Mark ACME as halted (news pending)? yes/no> yes
      halt   | Done: ACME halted 90..110
      Final state:
        ACME halted 90..110
        BOLT trading 40..60
        CRUX trading 200..250

    halt was blocked by limits in 19 schedules.
    Schedules: 35 in all, 35 tried, 0 impossible, 0 untried.
    1 outcome differs from every serial run.

`halt:1,limits:4,halt:2` means one step of halt's, four of limits', and two more of halt's. A schedule is *impossible* if a trial has shown that it gives a step to a session that's blocked or has ended. Some of the untried may turn out to be impossible too.

Before a trial becomes the one that's shown for an anomaly, its schedule is played once more from the clean state. That play uses none of the budget, and adds to no number in the report. If its outcome differs, the search stops with code 2, says that "the exchange doesn't repeat itself", and reports what it had before that trial. Serial runs, and `replay`, are played once.

These two find a deadlock, and play one schedule:

    tmp/keystrokes explore examples/match-acme.txt examples/match-bolt.txt
    tmp/keystrokes replay halt:1,limits:1,halt:2 examples/halt.txt examples/limits.txt

| Option | Meaning |
|-|-|
| `--budget N` | The most trials that `explore` runs, 1,000 by default. The serial runs come first, and then the rest, each with the fewest interruptions first |
| `--replies` | Has `explore` compare all that each console printed, as well as the final state and how each session ended |
| `--patience TIME` | How long a console may take over a step, or to end, not counting time spent blocked. 10s by default |
| `--prompt TEXT` | Names a prompt, in place of `> `. Give it once for each, as in `--prompt 'desk> ' --prompt '[y/n] '`. Output has to end in one of them, byte for byte. TEXT can't be empty |
| `--divider TEXT` | Divides each script into commands, at the lines that are exactly TEXT. An empty TEXT makes blank lines the dividers |
| `--setup FILE` | Types this script into a console of its own after every `init`, before the operators' consoles open |
| `--exchange PROGRAM` | Tests this program in place of the toy |

`explore` exits with 0 if it found no anomaly, 1 if it found some, and 2 if it couldn't go on. After Ctrl-C it reports what it has.

## Scripts of several commands
By default a serial run has whole scripts, one after another, so a turn that's taken between two of another's finished commands can look like a fault. `--divider` says where the commands end. A divider is never typed or shown, and counts in no schedule. Here are examples/ann.txt and examples/bob.txt, side by side:

    status CRUX       limits BOLT
    ---               45
    halt ACME         65
    news pending      yes
    yes               ---
                      limits ACME
                      95
                      120
                      yes

A serial run is then any order of whole commands, with each operator's in their own order. An anomaly, or a replay, also says which commands raced:

    tmp/keystrokes explore --divider --- examples/ann.txt examples/bob.txt

    Anomaly 1, from 416 schedules. Simplest: ann:1,bob:5,ann:3,bob:3
      ann | exchange> status CRUX
      …
      ann | Done: ACME halted 90..110
      Overlap: bob 2 (limits ACME) and ann 2 (halt ACME)
      Final state:
        ACME halted 90..110
        BOLT trading 45..65
        CRUX trading 200..250

So ann's second command began while bob's second was under way, which a command is until its last step is answered or its session ends. The simplest schedule is the one with the fewest overlaps, then turns, then steps.

The serial runs grow fast. Two scripts of three commands have 20, three have 1,680, and four have 369,600. They're all played first, and a budget below their number is refused, so leave some over for the other schedules. A session stays open between its commands, and if a lock that it keeps across a divider blocks someone in a serial run, the search stops with code 2.

## A setup for the opening state
A stock has to be halted before anyone can race over resuming it. `--setup` takes those steps as a script of their own:

    tmp/keystrokes explore --setup examples/halt.txt examples/resume.txt examples/limits.txt

    Anomaly 1, from 33 schedules. Simplest: resume:1,limits:4,resume:2
      resume | exchange> resume ACME
      …
      limits | Done: ACME halted 95..120
      resume | Reason> news out
      resume | Mark ACME as trading (news out)? yes/no> yes
      resume | Done: ACME trading 90..110

It's read and typed like an operator's script, with the same `--divider`, `--prompt` and `--patience`, after every `init`. Its session is then hung up, and is over, with all that it started, before any operator's console opens. Its answers aren't judged, but it has to leave the same state each time. It's in no schedule, count, transcript or overlap, uses none of the budget and takes no name, so the same file may be an operator's script too.

The setup fails if its console doesn't open at a prompt, gives no prompt in time, is killed before its last step is answered, exits with steps left, or doesn't end in time. It also fails if the console exits with a code other than 0, even after it's hung up. A last step such as `quit` is fine. On a failure the program says what happened and stops with code 2, and `explore` reports the trials that it had finished.

## The exchange
The toy has the stocks ACME, BOLT and CRUX, and the commands `status`, `halt`, `resume`, `limits`, `match` and `quit`. Its two faults are there on purpose. To try it by hand:

    tmp/keystrokes toy init tmp/exchange
    tmp/keystrokes toy console tmp/exchange

Any program can take its place if it keeps all its state in a folder, and has these commands:

| Command | What it does |
|-|-|
| `PROGRAM init FOLDER` | Fills an empty folder with the clean state |
| `PROGRAM console FOLDER` | Talks on a terminal, and whenever it wants a line, prints a prompt that ends in `> `, or in a `--prompt`, and waits for that terminal |
| `PROGRAM show FOLDER` | Prints the state, with nothing that varies by itself, such as the time |

If `show` fails after a schedule was played, as it may on a corrupt state, the search stops with code 2 and reports its earlier trials. The message gives the schedule:

    keystrokes: after the schedule ann:1,bob:1,ann:1, the exchange's show failed with code 1: corrupt

`replay` of that schedule prints the transcript and any overlaps, with no final state, and stops with the same code and message.

Output that ends in `> ` is a *prompt* only if the console is asleep, and one of its threads is waiting for the terminal. So a pause after `90 -> ` isn't one.

A console may leave its prompt by itself, as when a question times out, so it's checked again just before each step. If it's no longer waiting for its terminal, the step waits `--patience` for another prompt. If none comes, or the session is blocked first, the run stops with code 2. A console that has only printed a notice gets its step, unless its prompts are named, when it has to prompt again. If the console has ended by then, the step keeps its place in the schedule, but isn't typed, and counts among the steps left.

A session is its console and every process that it starts, even a daemon, so consoles can't share one. It's *blocked* when /proc shows one of those processes waiting for an flock or fcntl lock that another session holds. They're all stopped until the lock changes hands, so only one console runs at a time, and a schedule repeats.

A console may also wait by sleeping and trying again, as SQLite's busy timeout does. That can't surely be told from a hang, so one rule decides: a session whose patience runs out in a step is blocked by the sessions that hold flock or fcntl locks on files that it has open. It's woken when those locks change, and gets its whole patience again. With no such lock, it *gave no prompt in time*. So a console that really hangs ends up with that remark, or deadlocked.

After its last step, a session is hung up, as when a real terminal is closed: the console gets SIGHUP, and then the end of its input. So one that saves as it ends has to survive SIGHUP, or have a last step such as `quit`. When the console ends, its foreground process group gets SIGHUP too, but a daemon doesn't, and nor does a background job with a group of its own, as under `timeout`. All of them get `--patience` to end, so a process that never does costs that long in every trial.

If the console itself is still there by then, it's killed, and it *didn't end in time*. That ending is shown and compared like any other, and doesn't stop the search, even in a serial run. A session that gave no prompt in time keeps that ending. What an ended console left running is killed with no remark.

## Known limits
**Prompts**
- A console that listens in the middle of a step, as an event loop may, looks just as it does at a prompt when it pauses after `90 -> `. It may get its next step early, and have it while it's blocked. The remedy is `--prompt`. A timer could also make a pause pass for a prompt, though that's very unlikely.
- A prompt isn't seen while one of the session's processes waits for that session's own lock, and may be missed if a hundred or so threads keep waking. The session then gives no prompt in time.

**Waits**
- A blocked session is stopped, so neither a timeout, nor a signal, nor the kernel's check for fcntl deadlocks can rescue it. Every cycle of waits is reported as a deadlock, so a signal to a blocked session can make a false one.
- The clock runs on while a session is stopped, so a wait such as `flock -w 1` may time out as it's woken.
- A wait that sleeps and tries again costs `--patience`, and so does each wake that leaves it waiting. It isn't seen as a wait if the console closes its file between tries, has been hung up, or waits for anything but an flock or fcntl lock.
- Two sessions that never prompt, and change their locks whenever they run, may wake each other until Ctrl-C.

**Hang-ups**
- A crash after the hang-up isn't an ending.
- A Java console answers its hang-up with code 129, so as a setup it needs a last step such as `quit`.
- If a console has job control, and catches SIGHUP and carries on, its foreground job can lose a save that it would make on a real terminal.

**The exchange's `init` and `show`**
- `--patience` also limits `init` and `show`.
- They may fail with "its output may be truncated" if their output goes through a process that outlives them, such as `tee` or `sort`. So does an `init` that leaves a daemon.

**Scripts and reports**
- Races inside one step aren't explored.
- A script has to be UTF-8. One under /tmp is refused if a link leads from it to a place outside /tmp.
- The report drops spaces at the end of a line, so two different outcomes can look alike.
- A console's last words are left out of the transcript if they have no newline and it exits with code 0 at its last step.
- Suspending the tester with Ctrl-Z for longer than `--patience` can make a sound console look hung.

## What's proved, and what's tested
Proved:
- No schedule is counted twice. The count of tried schedules is the number of different ones, and is never over the budget. Unless it's stopped or fails, the search goes on until the budget is spent or nothing is untried.
- The total is the number of ways to interleave the scripts. The untried count is how many of those the search has still to reach, and all the others have been tried or shown to be impossible. So "0 untried" means that every possible schedule was tried.
- A trial counts as serial exactly when each turn in it ends at a divider or is that operator's last. Nobody was seen to be blocked in such a trial. Every possible serial run is played before any other, so there's no anomaly until they're all done.
- A budget is refused exactly when it's below the number of orders of the commands.
- A script's steps are all its lines but the dividers, in their order.
- With dividers, the trial that's kept for each anomaly has at least one overlap.
- Each trial that's counted has its final state and its sessions' endings recorded as an outcome. The anomalies are exactly the recorded outcomes that no serial trial had, with the simplest first.
- The schedule that's kept for an outcome is the simplest of those that had it: the one with the fewest overlaps, then turns, then steps.
- However the search ends, the schedule that's kept for each anomaly was played again, and had that anomaly's outcome again.
- Each operator's steps are taken in their order. One is sent to a console only if the check just before it found that console ready.
- A session that finished has as many steps shown as typed as its script has. For one that exited, the steps left are just those that aren't shown as typed.
- No operator's console opens until the exchange has been reset for that trial. With `--setup`, that includes playing every step of the setup, by itself, to the ending "finished", and then closing its session. The rest of the reset is checked at run time, as below.

Where the proofs stop:
- The proofs go by what the tester saw. Seeing prompts, waits, wakes and endings, noting them for the right session, typing a step, and showing as typed just the steps that were sent, are only tested. So are hang-ups, and a console's not ending in time. So a schedule is "impossible" if a trial didn't find its session ready, which is right only if the exchange repeats itself.
- It isn't proved that a session is still at its prompt when its step is typed. That's checked just before, but a console isn't stopped meanwhile, so it could leave in the instant between.
- Finding where a script's commands begin and end, counting them, and finding exactly which of them overlapped, are only tested. So is there being no overlaps without `--divider`.
- Handing `--setup` to the reset, its coming after `init`, its adding to no number in the report, and which endings make it fail, are only tested. So is a closed session's leaving no process behind. Nothing checks that the setup's work was saved: a console that dies of a signal after its hang-up, or a job that's killed when patience runs out, doesn't fail the setup, even in the middle of a save.
- Handing the second play its schedule, making an outcome from what the exchange printed, and printing the report and its numbers, are only tested.

Checked at run time, where a failure stops the search:
- Each trial gets an emptied folder, a new `init` and any setup, and `show` then has to print the same as it did before the first.
- A trial has to begin as planned, with the same sessions ready for each of those steps as when they were first played.
- An anomaly has to come out the same twice. An exchange that varies only in trials that aren't shown, or happens to agree with itself, isn't caught.

Tested:
- On a model exchange, with and without dividers, against a plain list of every interleaving: each possible schedule is tried, with the fewest interruptions first among the serial runs and among the rest, the counts, the overlaps and the anomalies are right, and replaying an anomaly's schedule tells the same story. With a fluke in any one play, just the trials that are to be shown are played twice, and only first plays are counted. Whenever a console ends or hangs, its ending and transcript agree with the steps that it got.
- On real terminals: blocked, slow, silent, crashed and deadlocked sessions, pauses that look like prompts, named prompts, consoles that leave a prompt or print a notice, waits that retry (SQLite's among them), hangs beside another's lock, anomalies that don't repeat, a `show` that fails, scripts of several commands, setups that save slowly, fail or vary, locks on parts of a file, several waits in one session, work in threads, children, jobs, orphans and daemons, `--patience`, saving, waiting and hanging after a hang-up, consoles that end before their turn, which jobs a hang-up signals (against a plain pseudo-terminal), output that isn't UTF-8, replaying a finding, getting the same report twice, and leaving no process behind. Those have only been run on x86-64, as root.
