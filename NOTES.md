# Notes

## Open questions
There are none.

## Rules that must always hold
1. A retry is called impossible only if its earliest start falls after an enclosing forced stop.
2. Each wrapper's clock runs from its own start.
3. A processor limit applies to one process, by that process's own use and rate.
4. An estimate is never shown as a fixed deadline, and never makes a retry impossible.
5. I'm never told that I have more time than a forced stop on the timeline leaves me.
6. Every cleanup period that an outer deadline would cut short is shown.
7. The tool only looks: it never signals a process or changes a file.
8. Under nested GNU timeouts, their KILL never comes sooner than the time that I'm told is left.
9. A cleanup period that nested timeouts shorten is never reported as whole.
10. Descriptions give the same report whether they're in one file or split, in order, over several.
11. The tool reads just /proc and the files of descriptions that it's given.
12. What a shell did before it became a GNU timeout never changes that timeout's deadlines, unless
    the timeout is the PID that I gave, or process 1 of its PID namespace.
13. If the job ends at a coming fixed warning on the timeline, whether or not it catches it, the
    summary gave a time no later than that.
14. A retry is never called impossible because of a KILL that a process's exit at a warning may call
    off.
15. While a GNU timeout is seen counting down from an unknown time, I'm promised no time, and no
    retry inside it.
16. If I rerun with the new values, and it goes as this run has, no limit that the tool read sends a
    signal before the work is done.
17. I'm never told "yes" or "probably" when the summary gives less time than I need, or promises
    none.
18. Every cleanup period that the new values would leave cut short is shown.
19. Whenever there would be a report, `--brief` prints exactly one line, and its first word is a whole
    number or `inf`.
20. The exit status is the same with `--brief` as without it.
21. A job that has used processor time, and has a hard processor limit, is never told `inf`.
22. No retry is called impossible that could start after a coming warning has ended a pause, or in a
    script's subshell.
23. While a warning that would end the job is overdue, `--brief` says 0.

With `--brief`, the line stands for the summary, so the rules about estimates and the time left hold
for it too. Rules 6 and 18 are about the report, which it replaces.

## Other rules
- TERM is a warning, since a job can catch it. So a plain `timeout 60` never makes a retry
  impossible, only doubtful.
- Inner timeouts add nothing to a retry's earliest start.
- A warning that comes just as a pause ends is taken to end the next. One that's overdue, or whose
  timer may have been set late, is taken to end whichever pause it could that helps that retry most.
- A warning counts each time that it's passed on to the retry wrapper, even with no row on the
  timeline. If the order of an outer warning and an inner deadline is unsure, both count. A retry
  wrapper's own signal ends none of its pauses.
- An outer forced stop that can't reach the job, because a nested GNU `timeout` has started a new
  process group, still counts against the time left and the cleanup periods, and is marked as
  missing the job. It doesn't make a retry impossible unless it reaches the retry wrapper.
- The running attempt is taken to be the first, which has the most retries left and the shortest
  pauses. The report says how many may be used up, if the pauses so far ran in full.
- However a wrapper is counted, a retry is impossible only if it would also be too late on a clock
  begun when the wrapper's child started, plus 10 ms.
- A GNU timeout is taken to pass on any warning that may have been sent since its start, by that
  same allowance, and no sooner than its start. If the warning may have come before the wrapper made
  its child, even in the same 10 ms, the KILL that it brings makes no retry impossible.
- A wrapper that's too late for one warning, or doesn't forward that signal, passes on the next that
  reaches it. If that isn't the first that the wrapper above it passed on, the KILL that comes of it
  makes no retry impossible.
- A GNU timeout that has sent a signal to its own group ignores it afterward, so it starts no inner
  timeout's countdown with that signal again. A warning that's sure to come after its own gets no
  row as passed on.
- If a wrapper now ignores a coming warning that it's shown to pass on, the KILLs that would come of
  that make no retry impossible.
- If /proc puts an inner deadline before the outer warning, but the inner wrapper is counted from
  its fork and its timer may be late enough to reverse them, the early KILL is put at the warning.
- A cleanup period is shown as cut "if a timer was set late" if it's whole by the start times, but
  cut if some of the wrappers that act as GNU timeout, and are noted as older than their children,
  set their timers that late. The period may be another wrapper's. The fourth such wrapper and any
  inside it are taken to be all late or all on time, and the report is still complete.
- Under "if a warning is missed", a period may begin at any outer deadline whose signal its wrapper
  forwards, whether or not that would reach it, or at its own deadline.
- An attempt's length, under "If attempts time out", includes the setup before its timeout.
- A retry that could start exactly at a forced stop isn't impossible.
- A forced stop only makes a retry doubtful if it's overdue, if it's the retry wrapper's own, if its
  wrapper is suspended, or if a deadline or a processor limit that may come first ends that wrapper
  or a process between them, and spares the retry wrapper. Any process may exit with its child. A
  KILL that a passed-on warning brings is doubtful too, if that warning may be called off this way.
- The note that a KILL may never be sent is given if the job may outlive that KILL, or if an exit at
  a warning may let a retry wrapper do so, or if that wrapper's subshell may. Otherwise there's none
  if a process between them is simply ended and the job won't live on, or if only the outer warning
  that would bring the KILL on may be called off. The retries are still doubtful.
- A process may exit at its own XCPU, or at a warning that has no row on the timeline. It hasn't had
  a warning that was surely sent before its start. A wrapper that's unreadable isn't trusted to stay.
- A retry wrapper that's still there after a warning isn't sure to be ended by it, whatever its
  handlers are now.
- Without `--foreground`, a timeout with `-s ALRM` or `-s STOP` halts its own countdown. Its KILL
  stays on the timeline with a note, and makes no retry impossible unless an outer warning brings it
  on.
- A timeout with `-s KILL` sends KILL at its deadline in either order, so an unsure order doesn't
  stop it from making a retry impossible.
- A doubtful retry's verdict names the first event before it. If that one misses the retry wrapper,
  and a warning is passed on to that wrapper before the retry, it names the passed-on warning.
- If PID is a retry wrapper or its subshell, or under a `sleep` that isn't that wrapper's command,
  the first pause isn't counted, since it may be nearly over.
- The first five retries get a row each. Later ones are grouped by verdict, with the first's times.
- A wrapper with a `delay` and no count, or with 0 `attempts`, retries without limit.
- A report is incomplete if an ancestor is hidden, a wrapper's arguments don't fit its description,
  PID is itself a wrapper, an outer ALRM may bring on a KILL, or the timeline doesn't account for
  a GNU timeout's countdown. A chain that ends at the edge of a PID namespace only gets a note.
- A countdown is accounted for by a past warning that the timeout passed on, or by its own deadline
  if that has surely come. Something else may have warned it sooner, which /proc doesn't show.
- Under a countdown that isn't accounted for, "First to strike" still follows the timeline. A retry
  that was already doubtful keeps its verdict. Any other that was possible, even if only when
  attempts fail early, names the shortest countdown among the timeouts that it's inside, whatever
  their reach.
- A retry outside that timeout isn't doubted because of its countdown, which only ends the attempt.
- That countdown's KILL may call off a KILL on the timeline, and so may an exit at the warning that
  began it. A retry that would have been impossible is then doubtful. The warning is taken to be any
  signal that the timeout forwards, unless it shows which by now ignoring it.
- If several files of descriptions are missing or bad, the error names the first of them.
- A retry that any of a script's processes would make doubtful is doubtful, and a signal only "misses
  this wrapper" if it misses them all. If they're sure to be stopped at different times, a retry is
  impossible after the last. The job counts as one of them, if it's a subshell of the script.
- A script counts as suspended if any of its subshells on the way to the job is. Where its timer may
  have been set as late as its child's start, that child is the first process under those subshells.
- A script that passes on warnings is taken to pass each on from any of its processes, even one that
  the warning misses.
- A script is matched by its own name under a shell, Python, Perl, Ruby, Node or PHP, or under any
  program that its `#!` line names without `env`. Its subshells aren't counted as more wrappers. An
  interpreter's long option is taken to have no value in the next word, unless it's one of the usual
  ones that src/command_lines.stet lists.
- A wrapper whose command line has been given another name, as by `exec -a`, is unreadable. It isn't
  seen at all if the kernel's name for it has changed too, or the new name has the same first 15
  bytes.
- A process that's already at its processor limit gets an estimate of 0s, even if it's idle. An
  ancestor's processor limit is on the timeline, but doesn't shorten the time left.
- For rule 21, an estimate of more than about 36,000 years is given as that long.
- For rule 23, a warning would end the job if it reaches it, or if wrappers that don't now ignore it
  would pass it on to it. One that would only end a process above the job is past. A KILL that an
  overdue warning would bring on from an inner wrapper makes no retry impossible either.
- A watchdog that made its own child after its time had gone by gives 0, since it may have set its
  timer then. If a shell that began with it stands between them, its warning is past.
- A signal that the job catches, ignores or blocks at the moment of reading doesn't end the time
  really left, or cut a cleanup period. It's only blocked if every thread blocks it.
- "Or as little as" follows the time that it shortens, and is given once if it shortens both. It may
  name a second warning that's passed on, which has no row on the timeline. At a tie it names a fixed
  warning and not an estimate. For a warning that's overdue, it reads "none".
- An inner wrapper's signal cuts an outer cleanup period short only if it falls inside that period.
- A warning cuts a period if it reaches the job and the job doesn't handle it. The signal that's to
  begin the period doesn't count if the job handles none that could begin it, since it then has no
  cleanup. A forced stop that would also cut the period is shown after "or else".
- A warning that /proc shows no arrangement for is taken to have its default effect, even on a
  process that's waiting in `sigwait` or is process 1 of a namespace.
- A wrapper's own `kill_at` sets the length of its cleanup period, and doesn't count as cutting it.
- PID is taken to be inside all of its wrappers, so a wrapper's other children aren't read. A helper
  that was left in the background, or an orphan that was adopted, is outside rule 12.
- The timeline keeps the signals of a timeout that's sure to be ended first, since they give the
  soonest KILL.
- The need is compared with exact times, and is then shown rounded down like them. So a need of
  50.25s fits in 50.27s, and both read "50.2s".
- A deadline that can stay needn't be a whole number of seconds. Present values are shown exactly.
- The period that an outer deadline keeps clear of runs from the inner wrapper's `timeout` to its
  first KILL. A wrapper has none if it has no `timeout`, or if its first signal is KILL.
- That's so even if a wrapper in between would begin the period early. In
  `timeout -s KILL 115 timeout 100 timeout -k 30 1000 job` the KILL isn't raised, and the period that
  the TERM begins at 100s is shown as still cut.
- If `kill_at` comes before `timeout`, it's the deadline. Both rows of a wrapper give the same
  reason, and a processor limit's rows say "for the work".
- For rule 16, a processor limit that's already passed is raised even for a need of 0, though its
  estimate of 0s leaves the answer "probably". An idle process's limit has to be more than it has
  used.
- A new value of about 36,000 years or more is given as "no limit".
- The rerun has had no warning, even from outside, so no countdown has begun in it. Its other
  processes have the handlers that they have now. A period that's only cut "if a timer was set late"
  or "if a warning is missed" counts as still cut. For rule 18, so does one that only exists if a
  timer was set late, though a report in the rerun wouldn't list it.
- `--brief` gives the least time in the summary. So `timeout -k 30 60 job` gives the time until TERM
  if the job catches or blocks it, and until KILL if the job ignores it. For rule 15, it's 0 under a
  countdown from an unknown time, until that timeout's KILL. For rule 4, a time that's an estimate
  has `[estimate]` after the process, and before any `[incomplete]`.
- `--brief` rounds its line down, but still compares a need with exact times. So with 49.5s left,
  `--need 49.2s` prints 49 and exits with 0.
- Times are rounded down. Arguments aren't printed, except one that couldn't be read.
