# Notes

## Open questions
SPEC.md is a brief, so these were decided here.
- **What is an outcome?** The exchange's final state, and how each session ended. What the operators were told counts only with `--replies`, since a preview that's merely out of date would otherwise be reported in nearly every schedule.
- **What is a step?** One line of a script, with its Enter. A terminal hands a console whole lines, so single keys have no order that it could see. Races inside one step aren't explored.
- **What if a console leaves a named prompt by itself?** It may time out, or print a notice after the prompt, while others take their steps. By rule 8 its next step then waits `--patience` for a named prompt. If it gives none, or is blocked first, the search stops with code 2, since the schedule counted on its being ready. The alternative is to type anyway, as is done without `--prompt`.
- **May sessions wake each other for ever?** Yes. Two that never prompt, and change their locks whenever they run, get their whole patience at each wake, so that trial lasts until Ctrl-C. The alternative is a limit on wakes, which could cut short a sound exchange.
- **When does a session open?** All of them open before the first step, in a serial run too. So a console that misbehaves merely because another is open does so in the serial runs as well, and isn't reported.
- **What is the simplest schedule?** The one with the fewest turns, where a turn is a stretch of one operator's steps, and then the fewest steps. Of equals, the first found is kept.

## Rules that must always hold
1. My steps are typed in the order I wrote them, and none is skipped or typed twice.
2. Nothing is typed into my session while it's blocked.
3. No schedule is tried or counted twice. The second play of an anomaly is only a check, and isn't a trial.
4. The report tells me truly how many schedules remain untried, and no more are tried than my budget.
5. Every trial starts from the same clean state.
6. An outcome is reported exactly when some trial had it and no serial run did.
7. The schedule that I'm shown for an outcome is the simplest that was found, and replaying it gives that outcome.
8. When I name my prompts, nothing is typed into my session except at one of them.
9. A console that really hangs is never passed as sound.
10. Every anomaly that I'm shown came out the same twice from the schedule shown, and that schedule is counted once.

## Other rules that a user would notice
- A session is hung up as soon as its last step is answered, which frees its locks. Whatever stays on is killed after `--patience`. It can still be blocked, woken or deadlocked on its way out, but what it prints then is lost.
- A console's output is read at about 1.5 MB a second, and that time counts toward `--patience`.
- States and replies are compared byte for byte, though a byte that isn't UTF-8 is shown as U+FFFD.
- A session that gives no prompt in time is hung up too, and the others go on. That ending is part of the outcome.
- Blocked sessions are woken one at a time, with the longest wait first. One that waits in the kernel is woken only when there's a change in who is in its way. A lock on other bytes of the file isn't in the way, and nor is a reader's in a reader's.
- For a session whose patience ran out, every lock that another has on any of its open files counts, whatever its kind or bytes. It's woken if one comes or goes, or changes its holder, mode or bytes, but not if it's let go and taken again within a step.
- If such a session has locks of its own, it first gets up to 250 ms more to reach its next sleep, so that it isn't held with one that it takes only during a try.
- A console that has exited is reported as that, even if what it left running outlasts `--patience` with a locked file open.
- A trial that ends with steps left over, as in a deadlock, counts as one schedule, and the others that begin with it count as impossible.
- A budget that doesn't cover the serial runs is refused.
- The search stops with code 2, and reports what it has, if a serial run is blocked or gives no prompt, if a console doesn't open at a prompt, or if a trial repeats the start of an earlier one and the sessions that are ready for each step aren't the same as before.
- An anomaly's second play is judged by its outcome alone, and one that can't follow the schedule counts as different. If it's interrupted, or fails in any other way, the trial stays untried.
- A blank line in a script presses Enter. A script is refused if it's empty, or has a control character (even a tab) or a line of over 4,095 bytes.
- An operator's name is the file's name up to its first dot, with `_` for a space, a comma or a colon. A repeated name gets -2, -3 and so on.
- `replay` takes the start of a schedule too. After it, each operator goes on for as long as they can. A schedule that begins with `-` needs `--` before it.
- A console's terminal is 80 by 24, has TERM=dumb, and doesn't echo.
