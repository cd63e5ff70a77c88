# Every Order of Keystrokes

Two operators of a stock exchange might halt a stock and amend its price limits at the same moment, each through a console that asks several questions. This program finds out what can go wrong then. It types each operator's script into a console of its own, tries the different orders in which their lines could arrive, and reports any result that couldn't have come from the operators working one at a time.

It comes with a toy exchange to try it on, and it can test [your own](#testing-your-own-exchange). It needs Linux 5.14 or later on x86-64 or ARM64, and the right to inspect its own children in /proc. The toy needs `flock`, from util-linux.

## Running it
A *script* is a UTF-8 file of what one operator types, and the operator is named after the file. Each line is a *step*, which is typed just as it's written and followed by Enter. Here are examples/halt.txt and examples/limits.txt, side by side:

    halt ACME         limits ACME
    news pending      95
    yes               120
                      yes

From the top of the project, build the program and try those two on the toy:

    stet build -o tmp/keystrokes
    tmp/keystrokes explore examples/halt.txt examples/limits.txt

It finds that the halt can undo the amendment, and prints this report:

    Serial outcome 1, from 2 schedules. Simplest: halt:3,limits:4
      ACME halted 95..120
      BOLT trading 40..60
      CRUX trading 200..250

    Anomaly 1, from 33 schedules. Simplest: halt:1,limits:4,halt:2
      halt   | exchange> halt ACME
      limits | exchange> limits ACME
      limits | Lower limit> 95
      limits | Upper limit> 120
      limits | Set the limits of ACME to 95..120? yes/no> yes
      limits | Done: ACME trading 95..120
      halt   | Reason> news pending
      halt   | Mark ACME as halted (news pending)? yes/no> yes
      halt   | Done: ACME halted 90..110
      Final state:
        ACME halted 90..110
        BOLT trading 40..60
        CRUX trading 200..250

    halt was blocked by limits in 19 schedules.
    Schedules: 35 in all, 35 tried, 0 impossible, 0 untried.
    1 outcome differs from every serial run.

### Reading the report
- A *schedule* is one order of all the steps, in which each operator's keep their own order. `halt:1,limits:4,halt:2` means one step of halt's, four of limits', and two more of halt's. Each of those three stretches is a *turn*.
- A *trial* plays one schedule on a freshly reset exchange. Its *outcome* is the exchange's final state, and how each operator's session ended.
- A *serial run* is a trial in which the operators go one at a time, so that each finishes before the next begins. Its outcome is taken to be right.
- An *anomaly* is an outcome that no serial run has. Each is shown with the *simplest* schedule that was found for it, which is the one with the fewest turns and then the fewest steps. The simplest anomaly comes first.
- A session is *blocked* while it waits for a lock that another holds, and it gets no step meanwhile. A schedule is *impossible* if a trial has shown that it gives a step to a session that's blocked or has ended. Some of the untried schedules may turn out to be impossible too.

The serial runs are played first, and then the other schedules, until none is left or the budget of trials is spent. An *interruption* is a switch away from an operator who could have gone on, and in each of those two groups the schedules with the fewest interruptions come first.

Before a trial is shown for an anomaly, its schedule is played a second time, which uses none of the budget and adds to no number in the report. If the outcome differs, the search stops, says that "the exchange doesn't repeat itself", and reports what it had before that trial. Serial runs are played only once.

`explore` exits with 0 if it found no anomaly, 1 if it found some, and 2 if it couldn't go on. After Ctrl-C it reports what it has.

### More to try
This search finds a deadlock:

    tmp/keystrokes explore examples/match-acme.txt examples/match-bolt.txt

`replay` plays one schedule once, and prints its transcript and the final state:

    tmp/keystrokes replay halt:1,limits:1,halt:2 examples/halt.txt examples/limits.txt

The toy has the stocks ACME, BOLT and CRUX, and the commands `status`, `halt`, `resume`, `limits`, `match` and `quit`. Its two faults are there on purpose. You can also type into it yourself:

    tmp/keystrokes toy init tmp/exchange
    tmp/keystrokes toy console tmp/exchange

### Options
The first two are only for `explore`, and the rest are for `replay` too.

| Option | Meaning |
|-|-|
| `--budget N` | Runs at most this many trials, including the serial runs. The default is 1,000 |
| `--replies` | Makes all that each console printed a part of the outcome |
| `--exchange PROGRAM` | Tests this program in place of the toy |
| `--patience TIME` | Limits how long a console may take over a step, or to end, not counting time spent blocked. The default is 10s |
| `--prompt TEXT` | Names a prompt, in place of `> `. Give it once for each, as in `--prompt 'desk> ' --prompt '[y/n] '`. Output has to end in one of them, byte for byte. TEXT can't be empty |
| `--divider TEXT` | Divides each script into commands, at the lines that are exactly TEXT. An empty TEXT makes blank lines the dividers |
| `--setup FILE` | Types this script into a console of its own before each trial's operators begin |

## Testing your own exchange
Give `--exchange` a program that has these three commands:

| Command | What it has to do |
|-|-|
| `PROGRAM init FOLDER` | Fill an empty folder with the clean state |
| `PROGRAM console FOLDER` | Talk to one operator on a terminal. Whenever it wants a line, it prints a prompt that ends in `> `, or in a `--prompt`, and waits for that terminal |
| `PROGRAM show FOLDER` | Print the state, with nothing that varies by itself, such as the time |

The exchange also has to keep to these rules:
- It keeps all of its state in that folder, and behaves the same way whenever it's given the same schedule.
- Its consoles share no process, not even a daemon.
- Its consoles wait for each other only by flock or fcntl locks.
- A console that saves as it ends survives SIGHUP, unless each script has a last step such as `quit`.

If `show` fails after a schedule was played, as it may on a corrupt state, the search stops with code 2 and reports its earlier trials. The message gives the schedule:

    keystrokes: after the schedule ann:1,bob:1,ann:1, the exchange's show failed with code 1: corrupt

`replay` of that schedule prints what happened, with no final state, and stops with the same code and message.

## Scripts of several commands
By default a serial run plays whole scripts, one after another. So if one operator acts between two of another's finished commands, that can look like a fault. `--divider` says where the commands end. A divider is never typed or shown, and counts in no schedule. Here are examples/ann.txt and examples/bob.txt, side by side:

    status CRUX       limits BOLT
    ---               45
    halt ACME         65
    news pending      yes
    yes               ---
                      limits ACME
                      95
                      120
                      yes

A serial run is then any order of whole commands, with each operator's in their own order. An anomaly, or a replay, also says which commands raced:

    tmp/keystrokes explore --divider --- examples/ann.txt examples/bob.txt

    Anomaly 1, from 416 schedules. Simplest: ann:1,bob:5,ann:3,bob:3
      ann | exchange> status CRUX
      …
      ann | Done: ACME halted 90..110
      Overlap: bob 2 (limits ACME) and ann 2 (halt ACME)
      Final state:
        ACME halted 90..110
        BOLT trading 45..65
        CRUX trading 200..250

An *overlap* means that one command began while another was under way. Here ann's second began during bob's second. A command is under way from its first step until its last is answered or its session ends. With dividers, the simplest schedule is the one with the fewest overlaps, then turns, then steps.

The serial runs grow fast. Two scripts of three commands have 20, three have 1,680, and four have 369,600. They're all played first, and a budget below their number is refused, so leave some over for the other schedules. A session stays open between its commands, and if a lock that it keeps across a divider blocks someone in a serial run, the search stops with code 2.

## A setup for the opening state
A stock has to be halted before anyone can race over resuming it. `--setup` takes those steps as a script of their own:

    tmp/keystrokes explore --setup examples/halt.txt examples/resume.txt examples/limits.txt

    Anomaly 1, from 33 schedules. Simplest: resume:1,limits:4,resume:2
      resume | exchange> resume ACME
      …
      limits | Done: ACME halted 95..120
      resume | Reason> news out
      resume | Mark ACME as trading (news out)? yes/no> yes
      resume | Done: ACME trading 90..110

The setup is read and typed like an operator's script, with the same `--divider`, `--prompt` and `--patience`, after every `init`. Its session is then hung up, which means that its terminal is closed. It's over, with all that it started, before any operator's console opens. Its answers aren't judged, but it has to leave the same state each time. It's in no schedule, count, transcript or overlap, uses none of the budget and takes no name, so the same file may be an operator's script too.

The setup fails if its console doesn't open at a prompt, gives no prompt in time, is killed before its last step is answered, exits with steps left, or doesn't end in time. It also fails if the console exits with a code other than 0, even after it's hung up, so a console that always does that needs a last step such as `quit`. On a failure the program says what happened and stops with code 2, and `explore` reports the trials that it had finished.

## How it follows a console
A *session* is an operator's console and every process that it starts, even a daemon.

### Prompts
Output that ends in `> `, or in a `--prompt` if any is named, is a prompt only if the console is asleep and one of its threads is waiting for the terminal. So a pause after `90 -> ` isn't one.

A console may leave its prompt by itself, as when a question times out, so it's checked again just before each step. If it's no longer waiting for its terminal, the step waits `--patience` for another prompt. If none comes, or the session is blocked first, the run stops with code 2. A console that has only printed a notice gets its step, unless its prompts are named, when it has to prompt again. If the console has ended by then, the step keeps its place in the schedule, but isn't typed, and counts among the steps left.

### Locks
A session is blocked when /proc shows one of its processes waiting for an flock or fcntl lock that another session holds. They're all stopped until the lock changes hands, so only one console runs at a time, and a schedule repeats. A session that's still blocked when nobody can take a step is *deadlocked*.

A console may also wait by sleeping and trying again, as SQLite's busy timeout does. That can't surely be told from a hang, so one rule decides: a session whose patience runs out in a step is blocked by the sessions that hold flock or fcntl locks on files that it has open. It's woken when those locks change, and gets its whole patience again. With no such lock, it *gave no prompt in time*. So a console that really hangs ends up with that remark, or deadlocked.

### Hang-ups
After its last step, a session is hung up, as when a real terminal is closed: the console gets SIGHUP, and then the end of its input. When the console ends, its foreground process group gets SIGHUP too, but a daemon doesn't, and nor does a background job with a group of its own, as under `timeout`. All of them get `--patience` to end, so a process that never does costs that long in every trial.

If the console itself is still there by then, it's killed, and it *didn't end in time*. That ending is shown and compared like any other, and doesn't stop the search, even in a serial run. A session that gave no prompt in time keeps that ending. What an ended console left running is killed with no remark.

## Known limits
**Prompts**
- A console that listens in the middle of a step, as an event loop may, looks just as it does at a prompt when it pauses after `90 -> `. It may get its next step early, and have it while it's blocked. The remedy is `--prompt`. A timer could also make a pause pass for a prompt, though that's very unlikely.
- A console isn't stopped between the check of its prompt and its step, so it could leave in that instant.
- A prompt isn't seen while one of the session's processes waits for that session's own lock, and may be missed if a hundred or so threads keep waking. The session then gives no prompt in time.

**Waits**
- A blocked session is stopped, so neither a timeout, nor a signal, nor the kernel's check for fcntl deadlocks can rescue it. Every cycle of waits is reported as a deadlock, so a signal to a blocked session can make a false one.
- The clock runs on while a session is stopped, so a wait such as `flock -w 1` may time out as it's woken.
- A wait that sleeps and tries again costs `--patience`, and so does each wake that leaves it waiting, so choose a short one. It isn't seen as a wait if the console closes its file between tries, has been hung up, or waits for anything but an flock or fcntl lock.
- Two sessions that never prompt, and change their locks whenever they run, may wake each other until Ctrl-C.

**Hang-ups**
- A crash after the hang-up isn't an ending.
- Nothing checks that a setup's work was saved. A console that dies of a signal after its hang-up, or a job that's killed when patience runs out, doesn't fail the setup, even in the middle of a save.
- A Java console often answers its hang-up with code 129, so as a setup it needs a last step such as `quit`.
- If a console has job control, and catches SIGHUP and carries on, its foreground job can lose a save that it would make on a real terminal.

**The exchange's `init` and `show`**
- `--patience` also limits `init` and `show`.
- They may fail with "its output may be truncated" if their output goes through a process that outlives them, such as `tee` or `sort`. So does an `init` that leaves a daemon.

**Scripts and reports**
- Races inside one step aren't explored.
- A script has to be UTF-8. One under /tmp is refused if a link leads from it to a place outside /tmp.
- The report drops spaces at the end of a line, so two different outcomes can look alike.
- A console's last words are left out of the transcript if they have no newline and it exits with code 0 at its last step.
- Suspending the tester with Ctrl-Z for longer than `--patience` can make a sound console look hung.

## What's proved, and what's tested
### Proved
The compiler proves these rules.
- No schedule is counted twice. The count of tried schedules is the number of different ones, and is never over the budget. Unless it's stopped or fails, the search goes on until the budget is spent or nothing is untried.
- The total is the number of ways to interleave the scripts. The untried count is how many of those the search has still to reach, and all the others have been tried or shown to be impossible. So "0 untried" means that every possible schedule was tried.
- A trial counts as serial exactly when each turn in it ends at a divider or is that operator's last. Nobody was seen to be blocked in such a trial. Every possible serial run is played before any other, so there's no anomaly until they're all done.
- A budget is refused exactly when it's below the number of orders of the commands.
- A script's steps are all its lines but the dividers, in their order.
- With dividers, the trial that's kept for each anomaly has at least one overlap.
- Each trial that's counted has its final state and its sessions' endings recorded as an outcome. The anomalies are exactly the recorded outcomes that no serial trial had, with the simplest first.
- The schedule that's kept for an outcome is the simplest of those that had it: the one with the fewest overlaps, then turns, then steps.
- However the search ends, the schedule that's kept for each anomaly was played again, and had that anomaly's outcome again.
- Each operator's steps are taken in their order. One is sent to a console only if the check just before it found that console ready.
- A session that finished has as many steps shown as typed as its script has. For one that exited, the steps left are just those that aren't shown as typed.
- No operator's console opens until the exchange has been reset for that trial. With `--setup`, that includes playing every step of the setup, by itself, to the ending "finished", and then closing its session. The rest of the reset is checked at run time, as below.

### Where the proofs stop
- The proofs go by what the tester saw. Seeing prompts, waits, wakes and endings, noting them for the right session, typing a step, and showing as typed just the steps that were sent, are only tested. So are hang-ups, and a console's not ending in time. So a schedule is "impossible" if a trial didn't find its session ready, which is right only if the exchange repeats itself.
- It isn't proved that a session is still at its prompt when its step is typed. That's only checked just before.
- Finding where a script's commands begin and end, counting them, and finding exactly which of them overlapped, are only tested. So is there being no overlaps without `--divider`.
- Handing `--setup` to the reset, its coming after `init`, its adding to no number in the report, and which endings make it fail, are only tested. So is a closed session's leaving no process behind.
- Handing the second play its schedule, making an outcome from what the exchange printed, and printing the report and its numbers, are only tested.

### Checked at run time
The search stops with code 2 if one of these checks fails.
- Each trial gets an emptied folder, a new `init` and any setup, and `show` then has to print the same as it did before the first.
- A trial has to begin as planned, with the same sessions ready for each of those steps as when they were first played.
- An anomaly has to come out the same twice. An exchange that varies only in trials that aren't shown, or happens to agree with itself, isn't caught.

### Only tested
`stet test --scripts` runs all of the tests.

The search is tested on a model exchange, with and without dividers, against a plain list of every interleaving. Those tests check that each possible schedule is tried, with the fewest interruptions first among the serial runs and among the rest. They check the counts, the overlaps and the anomalies, and that replaying an anomaly's schedule tells the same story. When the model behaves differently in any one play, they check that just the trials that are to be shown are played twice, and that only first plays are counted. Whenever a console ends or hangs, its ending and its transcript have to agree with the steps that it got.

Everything that touches a real terminal is only tested: telling a prompt from a pause, seeing who is blocked and when to wake them, keeping time, hanging up, and leaving no process behind. The hang-ups are compared with those of a plain pseudo-terminal. [test/README.md](test/README.md) says which script tests each rule. They have only been run on x86-64, as root.
