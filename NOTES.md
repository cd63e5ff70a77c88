# Notes

## Rules that must always hold
1. My steps are typed in the order I wrote them, and none is skipped or typed twice. A divider is never typed, and no step is lost or moved because of one. A step that never reached my console is never shown or counted as typed.
2. Nothing is typed into my session while it's blocked, whether or not I name my prompts. When I name them, nothing is typed except at one of them.
3. No schedule is tried or counted twice, no more are tried than my budget, and the report tells me truly how many remain untried.
4. Every trial starts from the same clean state. With a setup, that's the state that it leaves: no operator's console opens until all of the setup has been typed and its session is over. Its steps are never interleaved with an operator's, and add to no number in the report.
5. An outcome is reported as an anomaly exactly when some trial had it and no serial run has it, however small my budget. With dividers, a serial run is any run of whole commands, one at a time.
6. The schedule that I'm shown for an outcome is the simplest that was found, and replaying it gives that outcome. An anomaly came out the same twice from that schedule. Its second play is only a check, and isn't counted as a trial.
7. With dividers, every anomaly names at least one overlap, and its lines name exactly the commands that overlapped in the schedule shown.
8. A console that hangs, in a step or on its way out, is never passed as sound.

## Other rules that a user would notice
**Scripts and schedules**
- A blank line in a script presses Enter, unless it's the divider. A script is refused if it has no steps, or a step with a control character (even a tab) or of over 4,095 bytes. A divider may have either, since it isn't typed.
- A divider has to be the whole line, byte for byte, so with an empty TEXT a line of spaces is still a step. Dividers at either end of a script, or several in a row, make no empty command.
- An operator's name is the file's name up to its first dot, with `_` for a space, a comma or a colon. A repeated name gets -2, -3 and so on.
- `replay` takes the start of a schedule too. After it, each operator goes on for as long as they can. A schedule that begins with `-` needs `--` before it.

**The search and its report**
- A budget that doesn't cover the serial runs is refused before any trial. With `--divider`, that's the number of orders of the commands, even if a session would end early, and the message gives it in full.
- Leaving an operator at a divider counts as an interruption.
- A trial that ends with steps left over, as in a deadlock, counts as one schedule, and the others that begin with it count as impossible.
- Of equally simple schedules, the first found is kept. Serial outcomes are listed in the order that they were found.
- States and replies are compared byte for byte, though a byte that isn't UTF-8 is shown as U+FFFD. With `--setup`, the opening states are compared only after the setup.
- An anomaly's second play is judged by its outcome alone, and one that can't follow the schedule counts as different. A trial stays untried if its second play is interrupted or fails, or if `show` fails after it. If `show` fails on the opening state, no schedule is named.
- The search stops with code 2, and reports what it has, if a serial run is blocked or gives no prompt, or if a console doesn't open at a prompt.
- A command is under way while its last step is blocked, but not while its session waits for a lock after being hung up. If a console dies at a prompt during another's step, its command is under way until the tester notices, at its next step. If that step would have begun a command, the command has its overlaps, though it's never typed.

**Consoles and prompts**
- All sessions open before the first step, in a serial run too. So a console that misbehaves merely because another is open isn't reported.
- A console's terminal is 80 by 24, has TERM=dumb, and doesn't echo. Its output is read at about 1.5 MB a second, and that time counts toward `--patience`.
- Without `--prompt`, a console has left its prompt if, at its turn, it's blocked, is asleep and not waiting for its terminal, or runs for 250 ms without printing. One that left and is waiting for its terminal again by then can't be told from one that printed a notice. It gets its step, and what it printed is shown after that step.

**Blocked sessions**
- Blocked sessions are woken one at a time, with the longest wait first. One that waits in the kernel is woken only when there's a change in who is in its way. A lock on other bytes of the file isn't in the way, and nor is a reader's in a reader's.
- For a session whose patience ran out, every lock that another has on any of its open files counts, whatever its kind or bytes. It's woken if one comes or goes, or changes its holder, mode or bytes, but not if it's let go and taken again within a step. If it has locks of its own, it first gets up to 250 ms more to reach its next sleep, so that it isn't held with one that it takes only during a try.

**Endings and hang-ups**
- A session is hung up as soon as its last step is answered or it has given no prompt in time, which frees its locks, and the others go on. It can still be blocked, woken or deadlocked on its way out, but what it prints then is lost.
- During a hang-up, daemons, the console's own process group and its foreground job are stopped until the console ends or sleeps, so that SIGHUP comes before the end of their input. A foreground job with a group of its own is left running if the console ignores SIGHUP, or if a shell in the background started it.
- A console that has exited is reported as that, even if what it left running outlasts `--patience` with a locked file open. What it left may be blocked and woken before that ending is shown. The prompt that it ended at is shown only if it printed more.
- If a console doesn't end in time in the serial runs too, that's listed under the serial outcome. It's then no anomaly, so `explore` may exit with 0.
