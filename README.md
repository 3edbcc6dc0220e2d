# Which Deadline Comes First

A long job often runs inside several timeouts and retry scripts that different people wrote, and
nobody can say which of them will end it. `deadlines` looks at a running Linux job and tells you
which limit will strike first, how much time is really left, which cleanup periods would be cut
short, and which retries can never happen.

## Try it
Run `stet build` in this folder. It writes the program to tmp/main, and the rest of this page calls
that `deadlines`.

These commands start a busy job inside two timeouts, a retry script and a processor limit. They ask
about it, and then end it.

```sh
timeout -k 10 60 examples/retry -n 5 -d 20 timeout --foreground -k 30 50 \
  prlimit --cpu=100:120 sh -c 'echo $$ > tmp/job.pid; trap : TERM; while :; do :; done' &
sleep 1
tmp/main --wrappers examples/wrappers.json "$(cat tmp/job.pid)"
kill -s KILL -- -$!
```

The report begins like this, with your own process IDs and slightly different times. It goes on to
list the processor limits, and how each of the job's ancestors was read.

```text
Job sh (16462)
  First to strike:   TERM from timeout (16461), in 47.9s
  Time really left:  1m 7.9s, until KILL from timeout (16458)
  Or as little as:   47.9s, if the job exits at TERM from timeout (16461)

Timeline
  When               Kind         Basis     What                                       Effect
  in 47.9s           warning      fixed     TERM from timeout (16461)                  the job catches it
  in 57.9s           warning      fixed     TERM from timeout (16458)                  the job catches it
  in 57.9s           warning      fixed     TERM passed on by timeout (16461)          the job catches it
  in 1m 7.9s         forced stop  fixed     KILL from timeout (16458)                  ends the job
  in 1m 17.9s        forced stop  fixed     KILL from timeout (16461)                  ends the job
  in about 1m 39.2s  warning      estimate  XCPU at the processor limit of sh (16462)  ends the job
  in about 1m 59.4s  forced stop  estimate  KILL at the processor limit of sh (16462)  ends the job

Cleanup periods
  After                                      Allowed      Outcome
  TERM from timeout (16461)                  30s          cut to 20s by KILL from timeout (16458)
  TERM from timeout (16458)                  10s          not cut short
  XCPU at the processor limit of sh (16462)  about 20.2s  probably lost entirely to KILL from timeout (16458)

Retries by retry (16460), counted from now
  Retry  Earliest start  If attempts time out  Verdict
  1      in 20s          in 1m 7.9s            possible, but after TERM from timeout (16458) if attempts time out
  2      in 40s          in 2m 17.9s           possible, but after TERM from timeout (16458) if attempts time out
  3      in 1m           in 3m 27.9s           doubtful: after TERM from timeout (16458)
  4      in 1m 20s       in 4m 37.9s           impossible: after KILL from timeout (16458)
```

The report uses these words:
- KILL is a *forced stop*. Any other signal is a *warning*, since a job can usually catch it.
- A wrapper's deadline is *fixed*. The time at which a *processor limit* strikes, as set by
  `ulimit -t` or `prlimit --cpu`, is an *estimate* from the rate at which the process is working.
- The *time really left* runs to the first forced stop, or to an earlier warning that the job has no
  handler for.
- A *cleanup period* runs from a warning to the KILL that follows it. Either a forced stop or a
  warning that the job has no handler for can cut it short.
- Retries are counted from now, so 1 is the next. Any attempt may fail at once, so a retry's
  *earliest start* is just the pauses before it, though
  [a warning may end one](#warnings-that-end-a-pause).
- A retry is *impossible* if its earliest start is after an enclosing forced stop. It's *doubtful* if
  that's after something less sure, such as a warning or an estimate.

## Ask about your own job

    deadlines [--wrappers FILE]... [--sample TIME] [--need TIME] [--brief] PID

Add [`--need 5m`](#will-the-work-fit) to ask whether five more minutes of work will fit, and what to
raise if they won't. Add [`--brief`](#one-line-for-a-script) to get one line that a script can read.

### Find the PID
PID is the ID of the process that does the work, inside all of its wrappers. The ID of any of its
threads will do too.

If the job's program is called `report`, then `pgrep -x report` prints its ID. Don't use `pgrep -f`,
which also finds the wrappers, since they have the job's command in their arguments. If you aren't
sure, `ps -e --forest -o pid,args` shows each job under its wrappers. A script can ask about itself
with `deadlines $$`.

### Describe your wrappers
GNU `timeout` is [built in](src/built_in_wrappers.json), and processor limits need no description.
Any other wrapper is taken to have no deadline and no retries until you describe it, by saying what
its arguments mean.

Say that you have a script `guard [-v] [--grace SECONDS] MINUTES COMMAND...`, which sends TERM after
that many minutes, and KILL after a grace period of 30 seconds by default. Put this in guard.json:

```json
[
  {
    "program": "guard",
    "options": { "-g --grace": "kill_after", "-v": "flag" },
    "operands": ["timeout"],
    "defaults": { "kill_after": "30" },
    "units": { "timeout": "m" }
  }
]
```

Then run `deadlines --wrappers guard.json PID`, and look at the report's table of processes. Under
"Read as", `guard 10 report` should have "TERM at 10m, KILL 30s after a warning". If it has "-", the
wrapper wasn't recognized, or was read as having nothing to do.

[examples/wrappers.json](examples/wrappers.json) describes a retry script, and
[Descriptions](#descriptions) has every field.

## What's proved, and what's only tested
The tool builds a timeline from what it has read. These promises about it are proved for every chain
of wrappers:
- The time really left never runs past a wrapper's KILL on the timeline, or past the job's own hard
  processor limit there.
- A retry is called impossible only if its earliest start is after a fixed forced stop from an outer
  wrapper, and never because of an estimate.
- If an outer wrapper's forced stop comes before a cleanup period's end, the period is found to be
  cut.
- `--need` never answers "yes" or "probably" if the report is incomplete, or if anything on the
  timeline comes before the work is done.

The tool only reads /proc and the descriptions that you give it. The limits in package.stet keep it
to that, and are checked at build time and at run time. Code that could signal a process doesn't
build.

Reading /proc and the wrappers' arguments, measuring rates and wording the report are only tested.
So is that real wrappers follow the timeline, and they don't always. Read the limits below before you
rely on an answer. [The proofs and tests in full](#the-proofs-and-tests-in-full) has the rest.

## Limits
Each of these can happen in a report that isn't marked incomplete.

### A deadline may be missed altogether
The job may then be told `inf`, or that its work fits, just before it's ended.
- The tool can't see a deadline that isn't in an ancestor's arguments, description or limits. That
  includes one from a config file, an environment variable, a sibling watchdog, systemd or a cgroup,
  and an alarm that the job inherits, as in `perl -e 'alarm 3; exec @ARGV' job`.
- It doesn't read the limit on a real-time job's unbroken processor use, from `prlimit --rttime`.
- A job whose parent has exited has lost its ancestors, but a timeout may still signal its group, as
  in `timeout 3 sh -c '(job &); sleep 9'`.
- GNU `timeout` isn't recognized through a link with another name, such as `gtimeout`.
- A wrapper that you've described isn't recognized if:
  - It sets its own title, as a Perl script does with `$0`.
  - It's a script that's run as `nodejs guard.js`, and not as `node guard.js`.
  - Its interpreter is given an unusual option with a value in the next word, as in
    `node --unhandled-rejections strict guard.js`.
  - It's a script with no `#!` line, and bash runs it.
  - It's a script for a program such as awk, and its name has a letter like ü at its 15th byte.
  - Its main thread has ended, and another thread keeps the time.

### The job may have less time than it's told
- The tool [can't tell what a handler does](#warnings-that-are-caught), so it can't say which of the
  times in the summary will come true.
- A process above the job may answer a warning by signaling the job, as `script` or a shell's trap
  does. Unless it's described as passing on warnings, the warning is shown to miss the job.
- GNU `timeout` takes an outer ALRM for its own timer, and sends its own signal at once. So
  `timeout -s ALRM 3 timeout 100 job` is given 100s, and ends after 3s.
- A wrapper's signal to its own group isn't seen to hit the processes above it. It may begin an outer
  timeout's `-k` period, or end an outer retry wrapper. Nor is a subshell's seen to hit its script's
  top process.
- `-k inf` is read as no `-k` at all. So in `timeout 2 timeout -k inf 4 job`, the KILL at 4s isn't
  shown, and nor is the cleanup period that it cuts.
- Wrappers with the same file name share the last description. If one `guard` takes minutes and
  another takes seconds, one of them is read wrongly.
- A person's TERM to a wrapper isn't seen, unless that acts as GNU `timeout`, so its KILL may come
  sooner than it's shown. Even there it's forgotten once an outer or its own deadline has passed, and
  the countdown is taken to have begun at that deadline.
- A warning that the job has blocked counts as past once it's sent, though it ends the job as soon as
  it's unblocked.
- A warning that hasn't been sent on time is still taken to be past if the job would survive it or
  began after its time, if it would only end a process above the job, or if it's GNU `timeout`'s.
- A job may work faster than its average, as after a long wait, or than a sample in which it used
  just a little. Its estimate is then too long. /proc counts use in steps of 10 ms, so a job that
  has used less may seem to have used none.

### A retry may get the wrong verdict
- A retry that was called impossible may happen if a warning was sent late and is taken to be past,
  since the KILL then comes late too. That's so if the chain was suspended over a timeout's
  deadline and then resumed, as by Ctrl-Z and `fg`.
- It may also happen if anything but an outer wrapper's warning ends a pause. A person's signal may,
  or an XCPU, or an inner wrapper's signal to its whole group. So may a warning that the retry
  wrapper ignores and its `sleep` doesn't, other than QUIT.
- In `helper & sleep 20; exec timeout 10 job`, the helper is the timeout's child too. If you give it
  as PID, the timeout is counted from the helper's start. Its deadlines are then shown too early, and
  a retry may wrongly be called impossible. The same goes for an orphan that a timeout has adopted.
- "If attempts time out" ends an attempt at its timeout's first signal, even one that the job
  ignores. The attempt really lasts until the KILL, so a retry that's plainly "possible" may never
  come.

### A cleanup period may be shown as whole when it isn't
- A wrapper's own `kill_at` isn't shown as cutting its `kill_after`. With a `timeout` of 5, a
  `kill_after` of 30 and a `kill_at` of 8, the period reads "3s, not cut short".
- If five or more wrappers may have set their timers late, not every mix is tried. A period that's
  only cut if the fifth is late and the fourth isn't reads "not cut short".

### The job may have more time than it's told
- A very short `--sample` can give a rate that's far too high, and so an estimate that's too short.
- A job that has had a described wrapper's warning, and has since removed its handler, is told that
  the warning is overdue.
- A job that's waiting in `sigwait`, or is process 1 of a namespace, survives a warning with no
  handler, but it's taken to be ended.
- Where a script has subshells, the report may mix what different ones would do, as when it passes on
  a warning. It may then give less time, an earlier start or more doubt than any one of them would.

### The report may show a secret, or a wrong detail
- A process that sets its own title is named by that title, from its last slash on. So
  `worker --password=hunter2` is printed whole, and `sshd: alice@pts/0` is called `0`.
- The timeline keeps the signals of a timeout that's sure to be ended first, such as the INT in
  `timeout -s USR1 3 timeout -s INT 4 timeout 8 timeout -k 8 12 job`. The period that it would begin
  is shown as cut "if a warning is missed", though there that's certain.
- Linux adds a second to a soft processor limit each time it sends XCPU. For a process that has had
  one, the present value is then more than you set, and the row may be missing if it's now idle.

## Will the work fit?
`--need TIME` says how much longer, by the clock, the running attempt needs. It's written like
`--sample`, as in `90s` or `1h30m`, and may be 0. With `--need 5m`, the example's summary goes on:

```text
  Need 5m:  no, because of KILL from timeout (16458)

For a rerun
  Process          Setting     Present  New         Why
  timeout (16458)  timeout     60s      334s        for cleanup
  timeout (16461)  timeout     50s      303s        for the work
  sh (16462)       soft limit  100s     about 302s  for the work
  sh (16462)       hard limit  120s     about 322s  for the work
  Cleanup still cut after    Allowed  Outcome
  TERM from timeout (16461)  30s      cut to about 19.6s by KILL at the processor limit of sh (16462)
```

The answer is the first of these that applies. A signal exactly at the need's end isn't before it.

| Answer | When |
|-|-|
| no | The time really left, by fixed deadlines alone, ends before the need does. |
| doubtful, since the report is incomplete | The report is marked incomplete. |
| doubtful | Anything on the timeline, past or coming, is before the need ends, even a warning that the job ignores. |
| probably, at the measured rate | A process in the chain has a processor limit. |
| yes | None of those applies. |

"For a rerun" is for a rerun that goes as this run has, with the same setups and earlier attempts.
**The values make room for this attempt, and not for later ones.** They're in whole seconds, whatever
unit the wrapper takes. Nothing is lowered, and a value that can stay gets no row.

Wrappers are settled from the job outward. A wrapper's deadline, which is its first signal, is raised
to the least value on its own clock that meets both of these:
- *For the work:* it isn't before the need ends.
- *For cleanup:* it's clear of the cleanup period that each inner wrapper's own deadline begins, as
  raised. That means after the period's end, or at least the period's length before its start.

A `kill_after` stays, and a `timeout` and a `kill_at` move together. A soft processor limit that
would be reached is raised to what its process will have used by then, and the hard limit moves by
as much. An estimate never moves a wrapper's deadline. If several processes inherit one limit, set
it to the largest of their new values.

The section ends with each cleanup period that would still be cut short or lost. If the report is
incomplete, it says that more may need raising.

## One line for a script
`--brief` prints one line in place of the report:

```text
49 until TERM from timeout (812)
```

The first word is the time left in whole seconds, rounded down. It's `0` if the time is already up,
and `inf` if nothing was found that would end the job. The rest is for people. It has `[estimate]` if
the time comes from a processor limit, and ends with `[incomplete]` if the report would be marked so.

The time is the least that the summary would give. So it ends at a
[warning that the job catches or blocks](#warnings-that-are-caught), since the job may exit there,
and it's `0` where the summary says "none for certain".

The exit status and the errors are the same as without `--brief`. `--need` doesn't change the line,
and answers by the exit status alone.

This script stops before a batch that wouldn't fit, if each takes up to five minutes. It also stops
if there's no report, or an incomplete one.

```sh
for batch in batches/*; do
  line=$(deadlines --brief $$) || break
  echo "time left: $line" >&2
  left=${line%% *}
  [ "$left" = inf ] || [ "$left" -ge 300 ] || break
  run_batch "$batch"
done
```

## Descriptions
A file of descriptions is a JSON list, and you can give as many files as you like. They're read in
order, and a later description of a program replaces an earlier one, even the built-in one.

| Field | Meaning |
|-|-|
| `program` | The file name of the program or script. Only this field is required. |
| `options` | The role of every option that it takes, which is read as getopt_long would. |
| `operands` | The roles of the words before the wrapped command. |
| `defaults` | The text for a role that the command line leaves out, or that's fixed in the wrapper. |
| `units` | What a bare number means for a role: `ms`, `s` (the default), `m`, `h` or `d`. |
| `zero_disables` | True if 0 turns off a `timeout`, `kill_after`, `kill_at` or `max_delay`. |
| `reach` | What it signals: `descendants` (the default), `own_group`, `child_group` or `child`. |
| `passes_on_warnings` | True if it forwards HUP, INT, QUIT and TERM, and starts its `kill_after` then. Its own deadline still sends its `signal`, if that's before the KILL. |
| `acts_as_gnu_timeout` | True if it passes on warnings as under [Nested timeouts](#nested-timeouts), so that its own deadline then sends KILL. |
| `clock_starts_with_child` | True if it sets its timer when it makes its child, as under [When a wrapper's clock starts](#when-a-wrappers-clock-starts). `acts_as_gnu_timeout` doesn't imply this. |

| Role | Meaning |
|-|-|
| `timeout`, `signal` | The time from the wrapper's start until it sends the signal, TERM by default. |
| `kill_after` | The cleanup period, from that signal until KILL. |
| `kill_at` | The time from the wrapper's start until KILL. |
| `attempts` or `retries` | How many tries there are, with or without the first. -1 or `inf` means no limit. |
| `delay` | The pause before the first retry. If it's random, give the least. |
| `backoff`, `max_delay` | What each pause is multiplied by for the next, and the longest pause. |
| `child_only` | An option with no value, which narrows the reach to `child`. |
| `flag`, `other` | Something that doesn't matter here, without a value or with one. |

A time may be written as `90`, `1.5m`, `1h30m` or `inf`.

## Exit status
| Status | Meaning |
|-|-|
| 0 | There's a complete report, and any `--need` fits. |
| 1 | There's a report, but it's marked incomplete. |
| 2 | There's no report. |
| 3 | The output was lost. |
| 4 | There's a complete report, and the answer to `--need` is no or doubtful. |

## Processor limits
If any process in the chain has a processor limit, the tool measures the rate of use for `--sample`,
which is 1s by default. If the job uses no processor time then, as when it's waiting for the answer,
its rate is its average so far: the time that it has used, divided by its age. The report says so
beside the rate. A job that has never used any time gets no estimate, and nor does an idle ancestor.

## Warnings that are caught
The tool can't tell what a handler does. Node, and a bash script with an EXIT trap, catch TERM only
to exit.

So "Or as little as" gives the first coming warning that reaches the job and that the job catches or
blocks, if that's strictly before the time really left ends. If that time has no end, it reads "no
limit, if the job outlives its warnings". The same goes for the fixed deadlines alone, which may add
a second such line.

A process above the job may also exit at a warning that it catches or blocks, at once or later, even
one that it has already had. Only GNU `timeout`, and a wrapper that's described as passing on
warnings and has no subshell on the way to the job, are trusted to stay. A wrapper may exit with its
child, and then never sends its KILL. So the retries after that KILL are only doubtful, and a note
says that it may never be sent. They're still impossible if the retry wrapper is sure to be ended
anyway.

The tool goes by the handlers that are set when it looks. It can't tell that a process is on its way
out if that has since removed its handler, or begun to ignore the signal.

## Warnings that end a pause
A warning can end a retry script's `sleep` and not the script. So each coming warning from an outer
wrapper may end one pause, if it reaches the retry wrapper, and that catches or blocks it. So may a
QUIT that it ignores, since bash ignores that only for itself.

For the earliest starts, the warning ends the pause that's under way, or just beginning, if every
attempt fails at once. Other pauses run in full. With pauses of 26s and a TERM in 30s, the starts are
26s, 30s, 56s and so on. The next retry counts as after that warning, so it's doubtful at best. "If
attempts time out" takes every pause to run in full.

## Warnings that are overdue
A watchdog that only checks the time now and then sends its warning late. So a described wrapper's
own warning is *overdue*, and not past, if its time has gone by, the job had begun by then, and it
would end the job as the handlers are now. The time really left is then none, and `--brief` says 0.
The KILL that the wrapper's `kill_after` would bring makes no retry impossible.

GNU `timeout`, and a wrapper that's described as acting as it, are trusted to have been on time.

## Scripts with subshells
/proc can't say which of a script's processes does its work, as in `main "$@" | tee log`. It may be
the top process, or any subshell on the way to the job, and its `reach` is measured from there. The
time left and the earliest starts are the least that any of those would give, and a retry is
impossible only if it would be with each of them. The script is still one wrapper, with the clock and
the PID of its top process.

## When a wrapper's clock starts
GNU `timeout` sets its timer when it makes its child, so its *own start* is that child's start. The
setup in `bash -c 'sleep 20; exec timeout 10 job'` isn't charged to it, and it doesn't pass on a
warning that was sent before then. The Age column still gives the age of each process.

A wrapper that you describe is counted from its fork, unless its description has
`"clock_starts_with_child": true`. In two cases any wrapper is counted from its fork, even GNU
`timeout`:
- It's the PID that you gave.
- It's process 1 of its PID namespace, where it may have adopted the process under it.

A fork may be long before a shell replaced itself with the wrapper, so such a wrapper's deadlines
may be later than they're shown, by as much as it's older than its child. A note says so if that's a
second or more.

The child is taken to be the next process on the way to PID. So give the process that the wrapper
runs, or one under it, and not one that the shell left in the background before its `exec`.

## Nested timeouts
GNU `timeout` passes on HUP, INT, QUIT, TERM or its own `-s` signal from an outer wrapper, and starts
its `-k` period then. If its own deadline comes before that period ends, it sends KILL at that
deadline. So `timeout 40 timeout -k 80 60 job` gets TERM at 40s and KILL at 60s, and its cleanup
period of 1m 20s is cut to 20s. The report misses that KILL [after `-k inf`](#limits).

/proc can't always tell whether the outer warning or the inner deadline comes first. It gives start
times to 10 ms, and a wrapper that's counted from its fork may have set its timer as late as its
child's start. If /proc puts the two at the same moment, the warning is taken to come first, and the
cleanup period is lost entirely. Wherever their order is unsure, the timeline has the early KILL at
the soonest that it could come. The job may then get more time than the report says, and that KILL
makes no retry impossible. A cleanup period is only checked against a late timer if that may be a
second or more late.

A timeout may also miss the warning that it's shown to pass on, as when a USR1 ends the sender
first. Its cleanup period then begins later, and so does its KILL. A period that either could cut is
shown with "if a warning is missed", and the worst that could become of it.

The timeline shows the first warning that each wrapper passes on, and the next of each signal if
that would end a process, such as a TERM for a job that only catches INT.

GNU `timeout` takes an outer ALRM for its own timer. The timeline doesn't follow that, so the report
is marked incomplete if it could bring on a KILL. If it only brings on a warning,
[the report misses that](#limits).

A warning can also come from a person, or from a wrapper that has since exited. /proc/PID/timers
shows that a GNU `timeout` has begun its `-k` period, but not when, so the report is marked
incomplete unless the timeline accounts for that. The time really left is then "none for certain",
and names the shortest such countdown, or the outermost at a tie. No other line of the summary gives
a time left. A retry inside that timeout that would have been possible is doubtful, and none becomes
impossible. The tool can't see such a warning to any other wrapper, or on a kernel without that
file, and may then give too much time without saying so.

## The proofs and tests in full
The proofs are about the timeline that the tool builds from what it has read: the wrappers' settings,
and the processes' ages, groups, handlers, limits and use. Under [Limits](#limits) are the cases in
which that isn't what really happens.

Each rule below is proved, except where it says "only tested".

**The timeline**
- It's in order of time.
- It has each wrapper's deadline, unless that wrapper has sent KILL by then. A wrapper's KILL is
  never later than its settings say.
- It has each processor limit that was read, if the measured rate will reach it.
- Nothing else is on it but an outer wrapper's warning that's passed on, or a KILL that such a
  warning brings on.
- When a warning reaches a running wrapper that forwards that signal, the wrapper passes it on,
  unless it has passed one on already. If the wrapper has a `kill_after`, its KILL comes no later
  than that long afterward. GNU timeout's also comes no later than its own deadline, if that's still
  to come.
- Which signals a wrapper forwards, and any warnings that it passes on after its first, are only
  tested. So are two rare cases: a signal that a GNU timeout has already sent to its own group, and a
  warning that comes through a wrapper whose deadline passed before the inner wrapper started.
- A wrapper's own start is its child's start if its description says so, outside the two cases under
  [When a wrapper's clock starts](#when-a-wrappers-clock-starts), and otherwise its fork. Telling
  which process is process 1 of a namespace is only tested, on a made-up /proc.
- Each estimate comes from one process's own limit, use and rate.
- Here and below, a signal *reaches* a process if it would from a script's top process or from any of
  its subshells. It's *sure to* if it would from each. Telling which processes are subshells is only
  tested.

**The time left**
- It never runs past a wrapper's KILL, whether by the timeline or by that wrapper's own settings. Nor
  does it run past the job's own hard limit, if that's on the timeline.
- It doesn't run past a coming or overdue warning on the timeline that reaches the job, unless the
  job handles that signal or survives it by default.
- It only ends at a signal that ends the job, or that may miss the job and end a process above it,
  and never at another process's limit. That it ends at every such warning that misses the job is
  only tested.
- If a coming warning on the timeline reaches the job, and the job catches or blocks it, the time
  really left or "Or as little as" is no later. "Or as little as" only names such a warning, from
  before the time really left ends. Printing the lines for the fixed deadlines alone is only tested.

**Cleanup periods**
- Every wrapper or processor limit that warns and later kills, by the timeline, has its period
  listed. If a wrapper has a `timeout` that sends a warning, a `kill_after` and no `kill_at`, the
  period's length is that `kill_after`.
- If an outer wrapper's forced stop comes before a period's end, the period is found to be cut. A
  wrapper's period is also found to be cut by its own or an inner wrapper's forced stop within it.
- A period is also found to be cut by a wrapper's coming warning within it, if that reaches the job,
  the job doesn't handle it, and it isn't the signal that begins the period. This leaves out the
  period of an ancestor's processor limit.
- Other cuts are only tested, such as by a late timer or after a missed warning. So is gathering a
  period's cuts into its row.

**Retries**
- Every retry that may be left gets one verdict.
- No retry starts before its earliest start, if each of the warnings that were found ends at most one
  pause, and other pauses run in full. That holds however long the attempts take, and whenever those
  warnings may come. Finding and counting them is only tested. So are that the start is no sooner
  than they allow, and that the retry after one is doubtful.
- A retry is called impossible only if its earliest start is after a fixed forced stop from an outer
  wrapper, which is sure to reach the retry wrapper. Each of its subshells on the way to the job
  needs such a stop too. So it's never because of an estimate, or of a KILL that's marked unsure.
- A retry isn't called impossible if an exit at an earlier warning could call off one of those stops
  and leave its process running. That means an exit by the stop's wrapper, or by a process between
  the two. It can still be impossible if another signal is sure to end that process by then.
- If no warning can end a pause, a retry whose pauses surely end after such stops is always called
  impossible, unless one of them is overdue, rests on an overdue warning, or may be called off. If a
  warning can, the same goes for the earliest start on each row. Only these can call a stop off, and
  only if they may come first and are from above the process that it's to end:
  - A signal that's marked unsure.
  - A signal that may spare that process, and may end the stop's wrapper or a process between the
    two. That includes a warning that one of those may exit at, and the KILL of a countdown from an
    unknown time.
- No retry is called possible inside a timeout that's found to be counting down from an unknown time.
  Finding that, and what the summary then says, are only tested.
- Marking an event as unsure, working out how late it could be, and noticing every way that a stop
  may be called off are only tested. So is that the KILL after an overdue warning makes no retry
  impossible.

**The need**
- The answer is "yes" or "probably" just when the report is complete and nothing on the timeline is
  before the need ends. It's never "yes" if a process has a processor limit. That the summary then
  gives no shorter time for a warning that has no row is only tested.
- "No" names a fixed deadline from before the need ends, and is given if any wrapper's KILL on the
  timeline is that soon. That it's also given for a warning that ends the job is only tested.
- With the new values, nothing on the rerun's timeline is before the need ends, at the measured
  rates.
- No value is lowered, no wrapper gains a deadline, and every `kill_after` stays. Just the values
  that change get a row.
- Each new deadline is clear of the periods that were found for the wrappers inside it, as raised.
- Finding those periods, that the values are the least that will do, the reason on each row, and
  listing the periods that would still be cut are only tested.

**The brief line**
- It's exactly one line, whatever the processes are called.
- Its time never runs past a wrapper's KILL on the timeline, or the job's own hard limit there. It's
  0 if one of those is overdue, or if a timeout is found to be counting down from an unknown time.
- Nor does it run past a coming warning on the timeline that reaches the job, if that would end the
  job, or if the job catches or blocks it.
- It's 0 while a described wrapper's warning is overdue, if that reaches the job itself. That it's
  also 0 for one that would be passed on to the job is only tested.
- There's always a time, and not `inf`, for a job that has used processor time and has a hard limit.
  That an idle job's rate is its average is only tested.
- It's rounded down to whole seconds.
- That this time is printed as the first word, and that it's no shorter than the summary's least,
  are only tested.

**Also only tested**
- Reading /proc, descriptions and command lines, recognizing a wrapper, and measuring rates.
- Finding the warnings that are passed on but get no row on the timeline.
- Marking a report incomplete, and the exit status, with or without `--need` and `--brief`.
- All of the report's wording, including "about" for an estimate.

The tests use a made-up /proc, real wrappers whose outcome is compared with the forecast, and plain
models of retries and of nested timeouts. The second model has up to four GNU timeouts with setups
and late timers, shells between them, processes that a warning ends or that exit at one, processor
limits, and a TERM from outside. It has no other kind of wrapper, no timeout inside the retry
wrapper, and no ALRM that reaches a timeout, which have only examples. It's also played again with
the new values that the report prints, and a third model finds wrappers' new values by counting up.
Both of the first two let warnings end pauses. Drawn chains of scripts are compared with the report
that each choice of their processes would get, and their overdue warnings are followed to the job.

## Working on the code
[NOTES.md](NOTES.md) has the rules that a change has to keep. Run `stet test` as you work, and
`sh .ci/run` before you finish.

| Where | What it does |
|-|-|
| src/main.stet | It reads the options, and chooses the exit status. |
| ancestry, proc_files | They read the job and its ancestors from /proc. |
| descriptions, command_lines, wrappers | They work out what each process has been told to do. |
| timeline, and its parts in src/timeline/ | They build the timeline, and find the time left. |
| cleanup, retries, starts, fit, rerun, gaps | Each answers one question about the timeline. |
| report | It words those answers. |
| Files named `terms` or `*_terms` | They define the terms that claims use, apart from the code. |
| src/command_tests/ | These run the whole command on a made-up /proc, by subject. Start at runner.tests. |
| src/report.tests, src/scripts.tests | These compare reports with the slow models, on drawn chains. |
| test/ | These scripts run the built program on real processes. |

The code has a few words of its own:
- A *layer* is one process in the chain, and its *depth* is its place there, from 0 for the outermost.
- A wrapper's *members* are its top process and its subshells on the way to the job.
- A timer is *late* if it was set after its wrapper's fork. A warning is *overdue* if it should have
  been sent by now.
- A *countdown* runs from a warning to its KILL. It's *untimed* if it began at an unknown time.
