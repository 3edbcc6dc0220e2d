# Notes

## Open questions
There are none.

## Rules that must always hold
Where a known limit breaks a rule, the rule stays, and points to that limit in README.md. With
`--brief`, the line stands for the summary, so the rules about estimates and the time left hold for
it too. Rule 8 is about the report, which it replaces.

**Time**

1. Each wrapper's clock runs from its own start. So what a shell did before it became a GNU timeout
   never changes that timeout's deadlines, unless the timeout is the PID that I gave, or process 1 of
   its PID namespace. Giving a background helper or an adopted orphan as PID [breaks this][retry].
2. I'm never told that I have more time than a forced stop on the timeline leaves me, or the KILL of
   nested GNU timeouts. If the job ends at a coming fixed warning on the timeline, whether or not it
   catches it, the summary gave a time no later than that. An outer ALRM, `-k inf`, a signal to a
   wrapper's own group, a person's TERM and a warning that's passed on unseen [break this][less].
3. While a GNU timeout is seen counting down from an unknown time, I'm promised no time, and no retry
   inside it. A person's TERM that's forgotten at a later deadline [breaks this][less].
4. While a warning that would end the job is overdue, `--brief` says 0. Some such warnings are
   [taken to be past][less].

**Processor limits**

5. A processor limit applies to one process, by that process's own use and rate. A job that has used
   processor time, and has a hard processor limit, is never told `inf`. A real-time job's limit
   [isn't read][missed].
6. An estimate is never shown as a fixed deadline.

**Retries and cleanup**

7. A retry is called impossible only if its earliest start falls after an enclosing forced stop. That
   is never an estimate, or a KILL that a process's exit at a warning may call off. Nor is a retry
   called impossible if it could start after a coming warning has ended a pause, or in a script's
   subshell. A chain that was suspended, or a pause that something else ends, [breaks this][retry].
8. Every cleanup period that an outer deadline or nested timeouts would cut short is shown as cut,
   and so is every one that the new values for a rerun would leave cut short.
   [Five late timers][cleanup] and [`-k inf`][less] break this.

**Needs**

9. I'm never told "yes" or "probably" when the summary gives less time than I need, or promises none.
10. If I rerun with the new values, and it goes as this run has, no limit that the tool read sends a
    signal before the work is done.

**The command**

11. Whenever there would be a report, `--brief` prints exactly one line, whose first word is a whole
    number or `inf`, and the exit status is the same as without it.
12. Descriptions give the same report whether they're in one file or split, in order, over several.
13. The tool only looks. It reads just /proc and the files of descriptions that it's given, and never
    signals a process or changes a file.

## Other rules

### Recognizing wrappers
- A script is matched by its own name under a shell, Python, Perl, Ruby, Node or PHP, or under any
  program that its `#!` line names without `env`. An interpreter's long option is taken to have no
  value in the next word, unless it's one of the usual ones that src/command_lines.stet lists. Some
  scripts are [still missed][missed].
- A wrapper whose command line has been given another name, as by `exec -a`, is unreadable. It isn't
  seen at all if the kernel's name for it has changed too, or the new name has the same first 15
  bytes. [Nor is one][missed] whose main thread has ended.
- A wrapper with a `delay` and no count, or with 0 `attempts`, retries without limit.
- A script counts as suspended if any of its subshells on the way to the job is. Where its timer may
  have been set as late as its child's start, that child is the first process under those subshells.
  The job counts as one of a script's processes, if it's a subshell of that script.

### Passing warnings on
- A GNU timeout is taken to pass on any warning that may have been sent since its start, and no
  sooner than its start. Any wrapper's warning may have been sent as late as it would be on a clock
  begun when its child started, plus 10 ms.
- A wrapper that's too late for one warning, or doesn't forward that signal, passes on the next that
  reaches it.
- A GNU timeout that has sent a signal to its own group ignores it afterward, so it starts no inner
  timeout's countdown with that signal again. A warning that's sure to come after its own gets no
  row as passed on.
- If /proc puts an inner deadline before the outer warning, but the inner wrapper is counted from
  its fork and its timer may be late enough to reverse them, the early KILL is put at the warning.
- A script that passes on warnings is taken to pass each on from any of its processes, even one that
  the warning misses.

### The time left
- A signal that the job catches, ignores or blocks at the moment of reading doesn't end the time
  really left, or cut a cleanup period. It's only blocked if every thread blocks it.
- An outer forced stop that can't reach the job, because a nested GNU `timeout` has started a new
  process group, still counts against the time left and the cleanup periods, and is marked as
  missing the job.
- "Or as little as" follows the time that it shortens, and is given once if it shortens both. It may
  name a second warning that's passed on, which has no row on the timeline. At a tie it names a fixed
  warning and not an estimate. For a warning that's overdue, it reads "none".
- For rule 4, a warning would end the job if it reaches it, or if wrappers that don't now ignore it
  would pass it on to it.
- A watchdog that made its own child after its time had gone by gives 0, since it may have set its
  timer then. If a shell that began with it stands between them, its warning is past.
- A process that's already at its processor limit gets an estimate of 0s, even if it's idle. An
  estimate of more than about 36,000 years is given as that long. An ancestor's processor limit is on
  the timeline, but doesn't shorten the time left.

### Countdowns from an unknown time
- The timeline accounts for a countdown by a past warning that the timeout passed on, or by its own
  deadline if that has surely come.
- Under any other, "First to strike" follows the timeline, and `--brief` says 0, until that timeout's
  KILL.
- A retry inside that timeout that would have been possible, even if only when attempts fail early,
  names the shortest countdown among the timeouts that it's inside, whatever their reach. A retry
  that's doubtful for another reason gives that reason. One outside the timeout isn't doubted because
  of its countdown, which only ends the attempt.
- The countdown's KILL may call off a KILL on the timeline, and so may an exit at the warning that
  began it. That warning is taken to be any signal that the timeout forwards, unless it shows which
  by now ignoring it.

### Cleanup periods
- An inner wrapper's signal cuts an outer cleanup period short only if it falls inside that period.
- A warning only cuts a period if it reaches the job. The signal that's to begin the period doesn't
  count if the job handles none that could begin it, since it then has no cleanup. A forced stop that
  would also cut the period is shown after "or else".
- A period is shown as cut "if a timer was set late" if it's whole by the start times, but cut if
  some of the wrappers that act as GNU timeout, and are noted as older than their children, set
  their timers that late. The period may be another wrapper's. The fourth such wrapper and any inside
  it are taken to be all late or all on time.
- Under "if a warning is missed", a period may begin at any outer deadline whose signal its wrapper
  forwards, whether or not that would reach it, or at its own deadline.

### When a retry can start
- The running attempt is taken to be the first, which has the most retries left and the shortest
  pauses. The report says how many may be used up, if the pauses so far ran in full.
- If PID is a retry wrapper or its subshell, or under a `sleep` that isn't that wrapper's command,
  the first pause isn't counted, since it may be nearly over.
- A warning that's overdue, or whose timer may have been set late, is taken to end whichever pause it
  could that helps that retry most.
- A warning may end a pause each time that it's passed on to the retry wrapper, even with no row on
  the timeline. If the order of an outer warning and an inner deadline is unsure, both count. A retry
  wrapper's own signal ends none of its pauses.
- An attempt's length, under "If attempts time out", includes the setup before its timeout.

### Verdicts on retries
- A retry that could start exactly at a forced stop isn't impossible. Nor is one that would be in
  time if the stop's clock had begun when its wrapper's child started, plus 10 ms, however that
  wrapper is counted.
- A forced stop only makes a retry doubtful if:
  - It's overdue, it's the retry wrapper's own, it misses that wrapper, or its own is suspended.
  - A deadline or a processor limit that may come first ends its wrapper or a process between the
    two, and spares the retry wrapper. Any process may exit with its child.
  - It comes of a passed-on warning that's overdue, that may be called off in that way, or that a
    wrapper on the way now ignores.
  - It comes of a warning that may have been sent before its wrapper made its child, even in the same
    10 ms, or that isn't the first that the wrapper above it passed on.
  - It's from a timeout with `-s ALRM` or `-s STOP` and no `--foreground`, which halts its own
    countdown, unless an outer warning brings it on. That KILL is on the timeline, with a note.
- A timeout with `-s KILL` sends KILL at its deadline in either order, so an unsure order doesn't
  stop it from making a retry impossible.
- A process may exit at its own XCPU, or at a warning that has no row on the timeline. It hasn't had
  a warning that was surely sent before its start. A wrapper that's unreadable isn't trusted to stay.
- A retry wrapper that's still there after a warning isn't sure to be ended by it, whatever its
  handlers are now.
- A retry that any of a script's processes would make doubtful is doubtful, and a signal only "misses
  this wrapper" if it misses them all. If they're sure to be stopped at different times, a retry is
  impossible after the last.
- A doubtful retry's verdict names the first event before it. If that one misses the retry wrapper,
  and a warning is passed on to that wrapper before the retry, it names the passed-on warning.
- The note that a KILL may never be sent is given if the job may outlive that KILL, or if an exit at
  a warning may let a retry wrapper do so, or if that wrapper's subshell may. Otherwise there's none
  if a process between them is simply ended and the job won't live on, or if only the outer warning
  that would bring the KILL on may be called off. The retries are doubtful either way.
- The first five retries get a row each. Later ones are grouped by verdict, with the first's times.

### Needs and reruns
- The need is compared with exact times, and is then shown rounded down like them. So a need of
  50.25s fits in 50.27s, and both read "50.2s". With 49.5s left, `--brief --need 49.2s` prints 49 and
  exits with 0.
- A deadline that can stay needn't be a whole number of seconds. Present values are shown exactly,
  and a new value of about 36,000 years or more is given as "no limit".
- The period that an outer deadline keeps clear of runs from the inner wrapper's `timeout` to its
  first KILL. A wrapper has none if it has no `timeout`, or if its first signal is KILL. That's so
  even if a wrapper in between would begin the period early. In
  `timeout -s KILL 115 timeout 100 timeout -k 30 1000 job` the KILL isn't raised, and the period that
  the TERM begins at 100s is shown as still cut.
- If `kill_at` comes before `timeout`, it's the deadline. Both rows of a wrapper give the same
  reason, and a processor limit's rows say "for the work".
- For rule 10, a processor limit that's already passed is raised even for a need of 0, though its
  estimate of 0s leaves the answer "probably". An idle process's limit has to be more than it has
  used.
- The rerun has had no warning, even from outside, so no countdown has begun in it. Its other
  processes have the handlers that they have now. A period that's only cut "if a timer was set late"
  or "if a warning is missed" counts as still cut. For rule 8, so does one that only exists if a
  timer was set late, though a report in the rerun wouldn't list it.

### The report and its errors
- Besides the cases under "Nested timeouts" in README.md, a report is incomplete if an ancestor is
  hidden, a wrapper is unreadable, as when its arguments don't fit its description, or PID is itself
  a wrapper. A chain that ends at the edge of a PID namespace only gets a note.
- In the line of `--brief`, `[estimate]` comes after the process, and before any `[incomplete]`.
- Times are rounded down.
- Arguments aren't printed, except one that couldn't be read. A process that sets its own title
  [breaks this][secret].
- If several files of descriptions are missing or bad, the error names the first of them.

[missed]: README.md#a-deadline-may-be-missed-altogether
[less]: README.md#the-job-may-have-less-time-than-its-told
[retry]: README.md#a-retry-may-get-the-wrong-verdict
[cleanup]: README.md#a-cleanup-period-may-be-shown-as-whole-when-it-isnt
[secret]: README.md#the-report-may-show-a-secret-or-a-wrong-detail
