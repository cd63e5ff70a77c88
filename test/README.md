# Where each rule is tested
These scripts try the built program on real terminals, and `stet test --scripts` runs them side by side. The search, its counts and its overlaps are also tested on a model exchange, in the .tests files in src/.

| Subject | Script | Its rule |
|-|-|-|
| The search | explore.sh | The toy's faults are found, and the schedules are counted |
| | readme.sh | The first example in the project's README.md prints what it shows |
| | outcomes.sh | What makes two outcomes differ, with and without `--replies` |
| | repeats.sh | An anomaly has to come out the same twice |
| | dividers.sh | Commands, their serial runs and their overlaps |
| | interrupt.sh | A signal gets a report, and leaves nothing behind |
| | crowd.sh, large.sh | The same report under load, and large inputs |
| The exchange | exchange.sh | A terminal for each session, and a clean state for each trial |
| | setup.sh | All that's special to `--setup` |
| | broken-show.sh | A `show` that fails |
| | toy.sh | The toy by itself |
| Prompts | prompts.sh | A pause isn't a prompt |
| | named-prompts.sh | What `--prompt` matches |
| | left-prompts.sh | A console that leaves its prompt or prints a notice, with and without `--prompt` |
| Waits in the kernel | blocking.sh | Who is blocked by an flock, when they're woken, and deadlocks |
| | record-locks.sh | Who is in the way of an fcntl lock |
| | shapes.sh | Waits in threads, children, jobs, orphans and daemons |
| Waits that retry | retries.sh, sqlite.sh | A session whose patience runs out beside a lock is blocked |
| | retry-wakes.sh | Which locks count, and what wakes it |
| | retry-stories.sh | It's told like a wait in the kernel |
| Endings | endings.sh | A console that exits, is killed or hangs in a step |
| | thrown-out.sh | A console that ends before its turn |
| | patience.sh | What counts toward a step's time |
| Hang-ups | hang-up-saves.sh | A console can save, and wait, on its way out |
| | hang-up-jobs.sh | What becomes of its jobs, compared with a plain terminal |
| | hang-up-overdue.sh | A console that doesn't end in time |

The file `helpers` has what they share: choosing an exchange, running `explore` or `replay` on it, and checking what was printed. plain_terminal.py is what the hang-ups are compared with, so it shares nothing with the tester.
