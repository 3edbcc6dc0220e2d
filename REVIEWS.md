# Reviews

## 2027-01-09, at b2f55d8
I read the code and the claims, and ran the built tool on real processes, with GNU timeout 9.1. I
compared the time left with the job's real end in 1,500 random chains of up to four timeouts, with
shells, `setsid`, 13 signals and several handlers. I also tried retry scripts, watchdogs in bash,
Perl, awk and Node, processor limits, odd spellings of options and times, odd process names, a job
with 4,000 threads, a chain of 120 wrappers, the README's loop in dash and bash, lost output, and
descriptions that were cut short, empty, repeated, linked or piped. I didn't try PID namespaces or
another user's processes.

Below, `job` prints its PID and waits, with no handlers. Each wrong report was complete, so nothing
warned of it.

### Bugs, worst first
**1. A retry is called impossible, and then happens.** Describe this script as
`{"program": "retry2", "defaults": {"attempts": "3", "delay": "20"}}`:

```sh
#!/bin/sh
trap 'echo warned >&2' TERM
n=0
until "$@"; do n=$((n+1)); [ $n -lt 3 ] || exit 1; sleep 20; echo "retry $n starts" >&2; done
```

- Input: `timeout -k 5 4 ./retry2 sh -c 'echo $$; sleep 2; exit 1'`, asked about at 1s.
- Right: retry 1 is doubtful. The TERM at 4s ends the script's `sleep` and not the script, so the
  retry can start then, 5s before the KILL. SPEC.md and rule 1 allow "impossible" only if the
  earliest start is after the forced stop.
- Seen: `1  in 20s  -  impossible: after KILL from timeout`. Retry 1 started at 4s.
- It needs no trap. The project's own examples/retry does the same in
  `timeout -s QUIT -k 5 4 bash examples/retry -n 3 -d 20 …`, since bash ignores QUIT.

**2. Under an outer ALRM, a job with 2s left is told that it has 98s.**
- Input: `timeout -s ALRM 3 timeout 100 job`, asked about at 1s.
- Right: about 2s left, or a report that's marked incomplete. The inner timeout takes the ALRM for
  its own timer and sends TERM at once. SPEC.md promises the time really left.
- Seen: "Time really left: 1m 38.9s", with the ALRM shown as "misses the job". `--brief` printed
  `98 until TERM from timeout (…)` and exited with 0. The job ended 2.1s later.
- README.md says that the timeline doesn't follow an ALRM, but it only provides for one that brings
  on a KILL. This one brings on a TERM that ends the job.

**3. When a watchdog is a little late, the time left goes from 0 to `inf`.** Describe this script,
which looks every 5s, as `{"program": "guard", "operands": ["timeout"]}`:

```bash
#!/bin/bash
limit=$1; shift
"$@" & child=$!
while kill -0 $child 2>/dev/null; do sleep 5; [ $SECONDS -lt $limit ] || kill $child; done
```

- Input: `./guard 2 job`, asked about at 3s.
- Right: `0 until TERM from guard (…)`. The ticket for `--brief` says 0 if the time is already up.
  The job has no handler for TERM and is still here, so the TERM is overdue.
- Seen: `inf`, and exit status 0, though it had printed 0 at 1s. The report has the TERM as "past",
  and says "nothing was found that would end the job". That TERM ended the job 2.1s later. The
  README's loop would have begun another batch.

**4. With a short `--sample`, a busy job is called idle, and its processor limit is left out.**
- Input: `prlimit --cpu=5` around a busy loop, with `--need 1h --sample 1ms`, or `5ms`.
- Right: a doubtful answer, or an error that asks for a longer sample. The job used a whole core
  throughout, and NOTES.md only gives no estimate to a process that used no processor time.
- Seen, in five runs of seven: "idle for 1ms", "Need 1h: probably" and "nothing to raise", or `inf`
  with `--brief`, and exit status 0. The job was killed at 5s.

**5. A described script isn't seen under `nodejs`, which is Debian's other name for Node.**
- Input: `nodejs guard.js 3 job`, where guard.js sends TERM after its operand's seconds, and is
  described as `{"program": "guard.js", "operands": ["timeout"]}`. Ask at 1s, with
  `--brief --need 1h`.
- Right: `1 until TERM from guard.js (…)` and exit status 4, as with `node guard.js 3 job`. NOTES.md
  says that a script is matched by its own name under Node.
- Seen: `inf`, and exit status 0. The job ended 2.3s later.

**6. A described script isn't seen if its name has a letter like ü at its 15th byte.**
- Input: an awk script with a `#!` line, named `berichte-zeit-überwachung` and described with one
  `timeout` operand. Run it with 3, and ask about its job at 0.5s.
- Right: `2 until TERM from berichte-zeit-überwachung (…)`, as for the same script named `guard` or
  `Berichts-Zeitüberwachung`. NOTES.md says that a script is matched under any program that its `#!`
  line names.
- Seen: `inf`.

### For the owner to decide
README.md or NOTES.md allows each of these. I saw each happen, in a complete report.

The job is told that it has more time than it has:
- **A script that asks about itself never hears of its processor limit.** A busy bash script under
  `ulimit -t 3` got `inf` and exit status 0 from `--brief --need 2s $$` before each batch, until it
  was killed in the third. That's the very use that `--brief` was made for.
- **A warning that a process in between passes on "misses the job".** Under
  `timeout 3 script -qc job /dev/null`, or `timeout --foreground 3` around a shell with
  `trap "kill $!" TERM`, `--brief` said `inf` at 1s, and the job ended at 3s. A warning that the job
  itself catches gets "Or as little as", but this gets nothing.
- **A warning that's blocked and waiting counts as past.** A job that blocks TERM under `timeout 2`
  was told `inf` at 3s, while /proc showed the TERM as pending. It ended as soon as it unblocked it.
- **A described wrapper can go unseen.** That happened to a Perl watchdog that sets `$0`, and to
  `node --unhandled-rejections strict guard.js 2 job`. Both gave `inf`, and exit status 0 with
  `--need 1h`, under 2s before the job ended.
- **A person's TERM to a wrapper with `passes_on_warnings` isn't seen.** With a `kill_after` of 2 and
  a `timeout` of 100, `--brief` said 99, and the job was killed 1.9s later.

Other answers that could mislead:
- A `kill_after` of 30 that the same wrapper's `kill_at` cuts to 3s reads "3s, not cut short".
- The helper in `helper & sleep 3; exec timeout 4 job` was told 0 when the TERM was 3.7s away.
- After three XCPUs, a soft limit that was set to 1s is shown with a present value of 4s.

## 2027-01-09, a second look, at 1195975
The code hasn't changed, so the bugs above still stand, and these are numbered on from them. I read
the code, and tried what that review didn't, on real processes with GNU timeout 9.1: scripts that
work in a subshell, every `reach`, infinite times, a suspended and resumed chain, real-time limits,
linked and retitled programs, odd values of `--need`, and the tool under a job's other `ulimit`s.

These turned up nothing:
- 2,000 random chains of described wrappers, timeouts, shells and a retry wrapper. None gave too
  much time, or called a retry impossible that then happened. The described wrappers had no
  subshells, and none had the reach `own_group`.
- 3,000 chains with extreme times, counts and backoffs. None brought a panic or a slow report.
- 300 chains of timeouts that were rerun with the new values from `--need`. Each had room.

I didn't try PID namespaces or another user's processes either. As above, `job` prints its PID and
waits, and each wrong report was complete.

### Bugs, worst first
**7. A retry is called impossible, and then happens, if the script retries in a pipeline.** Describe
this as `{"program": "retry3", "defaults": {"attempts": "2", "delay": "6"}}`:

```sh
#!/bin/sh
main() { trap '' TERM; "$@" || { sleep 6; echo "retry starts" >&2; "$@"; }; }
main "$@" | tee log
```

- Input: `timeout -k 1 3 ./retry3 sh -c 'echo $$; sleep 2; exit 1'`, asked about at 1s.
- Right: retry 1 is doubtful, by rules 1 and 14. The TERM ends the script's top process, so the
  timeout exits and never sends its KILL. The subshell that retries lives on.
- Seen: `1  in 6s  -  impossible: after KILL from timeout`, with no note. The retry started at 8s.
  Unlike in bug 1, the pause ran in full.
- It needs no trap. Without one, the same happened under `timeout --foreground -s KILL 4`.

**8. A watchdog script that works in a pipeline "misses the job", and the time left is `inf`.**
Describe this as `{"program": "guard", "operands": ["timeout"], "reach": "child"}`:

```bash
#!/bin/bash
main() { trap 'echo done' EXIT; limit=$1; shift; "$@" & sleep "$limit"; kill $!; }
main "$@" | tee log
```

- Input: `./guard 3 job`, asked about at 1s.
- Right: `1 until TERM from guard (…)`. The job is the child that the script starts and signals, and
  NOTES.md says that a script's subshells aren't more wrappers. Rule 13 asks for a time.
- Seen: `inf`, and exit status 0. The report says "nothing was found that would end the job". The
  job ended at 3s.
- The same happened with `child_group`, for `setsid "$@" &` and `kill -- -$!`.

**9. A wrapper that signals its own group isn't seen to hit the wrappers outside it.** Describe this
as `{"program": "guard", "operands": ["timeout"], "reach": "own_group"}`:

```sh
#!/bin/sh
limit=$1; shift
"$@" &
trap '' TERM; sleep "$limit"; kill 0; wait
```

- Input: `timeout -k 2 100 ./guard 3 job`, where the job ignores TERM, asked about at 1s.
- Right: about 4s left. The timeout is in that group, so the TERM at 3s begins its `-k` period.
  The description and /proc show all of that, and SPEC.md promises the time really left.
- Seen: "Time really left: 1m 40.9s", and `100 until KILL from timeout (…)` with exit status 0. The
  job was killed at 5s.
- With `examples/retry -n 2 -d 1` in the timeout's place, retry 1 is plainly "possible" if attempts
  time out, though that TERM ends the retry wrapper too.

**10. `-k inf` hides the KILL of a nested timeout.**
- Input: `timeout 2 timeout -k inf 4 job`, where the job ignores TERM, asked about at 1s.
- Right: `2 until KILL from timeout (…)`, as it is with `-k 1000d`. After the outer TERM, the inner
  timeout sends KILL at its own deadline. See rule 8, and "Nested timeouts" in README.md.
- Seen: `inf`, and exit status 0. The timeline has a TERM at the inner deadline, and no KILL or
  cleanup period. The job was killed at 4s.

**11. After a chain is suspended and resumed, a retry is called impossible, and then happens.**
- Input: `timeout -k 8 1 ./retry4 job`, where `retry4` ignores TERM, and retries once after 4s, as
  it's described. The job ignores TERM, and fails at about 8s. Send the group STOP at 0.5s and CONT
  at 6s, much as Ctrl-Z and `fg` would, and ask at 6.3s.
- Right: anything but "impossible", by rule 1. The TERM was sent at 6s, so the KILL was due at 14s,
  and the retry's earliest start was 10.3s.
- Seen: the TERM as "5.3s ago", the KILL "in 2.6s", and "impossible: after KILL from timeout". The
  retry started at 12s. README.md only warns that a late warning can make the job end sooner.

**12. "If attempts time out" ends an attempt at a warning that the job ignores.**
- Input: `timeout -s KILL 8 examples/retry -n 2 -d 1 timeout -k 8 3 job`, where the job ignores
  TERM, asked about at 1s with examples/wrappers.json.
- Right: "in 10.9s", and "possible, but after KILL from timeout (…) if attempts time out". The same
  report says that the job ignores the TERM, so the attempt lasts until the inner KILL at 11s.
- Seen: `1  in 1s  in 2.9s  possible`. The attempt timed out, the retry wrapper was killed at 8s,
  and there was no retry.

**13. A real-time job's processor limit is left out, and an hour's work is said to fit.**
- Input: `prlimit --rttime=2000000 chrt -r 1` around a busy loop, with `--need 1h`.
- Right: anything but "yes". That's a limit of 2s on unbroken processor use, and it's in the job's
  /proc/PID/limits. README.md says that limits from `prlimit` need no description, and its list of
  what can't be seen doesn't have this one.
- Seen: "Need 1h: yes", "nothing to raise", `inf` with `--brief`, and exit status 0. The job was
  killed at 2s, and wasn't without the limit.

**14. A described wrapper isn't seen once its main thread has ended.**
- Input: `./cguard 3 job`, asked about at 1s. It's a C program, described with one `timeout`
  operand, which starts the job and a timer thread, and then calls `pthread_exit`.
- Right: an incomplete report. Its command line is now empty, but the kernel still calls it
  `cguard`. NOTES.md only lets a wrapper go unseen if that name has changed too.
- Seen: `inf`, and exit status 0. The job ended at 3s.

**15. A process that sets its own title gets a wrong name, or has its arguments printed.**
- Input: two Perl ancestors, which set `$0` to `sshd: alice@pts/0`, the form that sshd uses, and to
  `worker --password=hunter2`.
- Right: a name that tells which program it is, and no password. NOTES.md says that arguments aren't
  printed.
- Seen, in the Program column: `0`, and `worker --password=hunter2`.

### For the owner to decide
README.md or NOTES.md allows each of these. In each, a complete report gave too much time.
- **Two wrappers with one file name can't both be described.** That's likely when different people
  wrote them. With one `guard` in minutes and one in seconds, the later description was used for
  both, and a deadline 2s away was shown as "in 2m 58.9s".
- **GNU timeout isn't seen through a link with another name,** such as `gtimeout`. `gtimeout 3 job`
  gave `inf`, and the job ended at 3s.
- **A described script with no `#!` line isn't seen if bash runs it.** That too gave `inf`, 2s before
  the job ended.
- **A person's TERM is forgotten once an outer deadline has passed.** In
  `timeout 5 timeout -k 6 100 job`, the job ignored TERM, and the inner timeout was sent one at 1s.
  At 5.5s `--brief` said 5, and the KILL came at 7s. NOTES.md allows that, but its rule 8 doesn't.
- **A job whose parent has exited is still hit by its group's timeout.** In
  `timeout 3 sh -c '(job &); sleep 9'` it was told `inf`, and ended at 3s. Nothing says that it has
  lost its ancestors.
- **An inherited alarm isn't seen.** `perl -e 'alarm 3; exec @ARGV' job`, a common stand-in for
  `timeout`, gave `inf`. The list under "Limits" in README.md doesn't name it.
