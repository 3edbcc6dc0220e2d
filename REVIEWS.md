# Reviews

## 2027-01-09, at b2f55d8
I read the code and the claims, and ran the built tool on real processes, with GNU timeout 9.1. I
compared the time left with the job's real end in 1,500 random chains of up to four timeouts, with
shells, `setsid`, 13 signals and several handlers. I also tried retry scripts, watchdogs in bash,
Perl, awk and Node, processor limits, odd spellings of options and times, odd process names, a job
with 4,000 threads, a chain of 120 wrappers, the README's loop in dash and bash, lost output, and
descriptions that were cut short, empty, repeated, linked or piped. I didn't try PID namespaces or
another user's processes.

Below, `job` prints its PID and waits, with no handlers. Each wrong report was complete, so nothing
warned of it.

### Bugs, worst first
**1. A retry is called impossible, and then happens.** Describe this script as
`{"program": "retry2", "defaults": {"attempts": "3", "delay": "20"}}`:

```sh
#!/bin/sh
trap 'echo warned >&2' TERM
n=0
until "$@"; do n=$((n+1)); [ $n -lt 3 ] || exit 1; sleep 20; echo "retry $n starts" >&2; done
```

- Input: `timeout -k 5 4 ./retry2 sh -c 'echo $$; sleep 2; exit 1'`, asked about at 1s.
- Right: retry 1 is doubtful. The TERM at 4s ends the script's `sleep` and not the script, so the
  retry can start then, 5s before the KILL. SPEC.md and rule 1 allow "impossible" only if the
  earliest start is after the forced stop.
- Seen: `1  in 20s  -  impossible: after KILL from timeout`. Retry 1 started at 4s.
- It needs no trap. The project's own examples/retry does the same in
  `timeout -s QUIT -k 5 4 bash examples/retry -n 3 -d 20 …`, since bash ignores QUIT.

**2. Under an outer ALRM, a job with 2s left is told that it has 98s.**
- Input: `timeout -s ALRM 3 timeout 100 job`, asked about at 1s.
- Right: about 2s left, or a report that's marked incomplete. The inner timeout takes the ALRM for
  its own timer and sends TERM at once. SPEC.md promises the time really left.
- Seen: "Time really left: 1m 38.9s", with the ALRM shown as "misses the job". `--brief` printed
  `98 until TERM from timeout (…)` and exited with 0. The job ended 2.1s later.
- README.md says that the timeline doesn't follow an ALRM, but it only provides for one that brings
  on a KILL. This one brings on a TERM that ends the job.

**3. When a watchdog is a little late, the time left goes from 0 to `inf`.** Describe this script,
which looks every 5s, as `{"program": "guard", "operands": ["timeout"]}`:

```bash
#!/bin/bash
limit=$1; shift
"$@" & child=$!
while kill -0 $child 2>/dev/null; do sleep 5; [ $SECONDS -lt $limit ] || kill $child; done
```

- Input: `./guard 2 job`, asked about at 3s.
- Right: `0 until TERM from guard (…)`. The ticket for `--brief` says 0 if the time is already up.
  The job has no handler for TERM and is still here, so the TERM is overdue.
- Seen: `inf`, and exit status 0, though it had printed 0 at 1s. The report has the TERM as "past",
  and says "nothing was found that would end the job". That TERM ended the job 2.1s later. The
  README's loop would have begun another batch.

**4. With a short `--sample`, a busy job is called idle, and its processor limit is left out.**
- Input: `prlimit --cpu=5` around a busy loop, with `--need 1h --sample 1ms`, or `5ms`.
- Right: a doubtful answer, or an error that asks for a longer sample. The job used a whole core
  throughout, and NOTES.md only gives no estimate to a process that used no processor time.
- Seen, in five runs of seven: "idle for 1ms", "Need 1h: probably" and "nothing to raise", or `inf`
  with `--brief`, and exit status 0. The job was killed at 5s.

**5. A described script isn't seen under `nodejs`, which is Debian's other name for Node.**
- Input: `nodejs guard.js 3 job`, where guard.js sends TERM after its operand's seconds, and is
  described as `{"program": "guard.js", "operands": ["timeout"]}`. Ask at 1s, with
  `--brief --need 1h`.
- Right: `1 until TERM from guard.js (…)` and exit status 4, as with `node guard.js 3 job`. NOTES.md
  says that a script is matched by its own name under Node.
- Seen: `inf`, and exit status 0. The job ended 2.3s later.

**6. A described script isn't seen if its name has a letter like ü at its 15th byte.**
- Input: an awk script with a `#!` line, named `berichte-zeit-überwachung` and described with one
  `timeout` operand. Run it with 3, and ask about its job at 0.5s.
- Right: `2 until TERM from berichte-zeit-überwachung (…)`, as for the same script named `guard` or
  `Berichts-Zeitüberwachung`. NOTES.md says that a script is matched under any program that its `#!`
  line names.
- Seen: `inf`.

### For the owner to decide
README.md or NOTES.md allows each of these. I saw each happen, in a complete report.

The job is told that it has more time than it has:
- **A script that asks about itself never hears of its processor limit.** A busy bash script under
  `ulimit -t 3` got `inf` and exit status 0 from `--brief --need 2s $$` before each batch, until it
  was killed in the third. That's the very use that `--brief` was made for.
- **A warning that a process in between passes on "misses the job".** Under
  `timeout 3 script -qc job /dev/null`, or `timeout --foreground 3` around a shell with
  `trap "kill $!" TERM`, `--brief` said `inf` at 1s, and the job ended at 3s. A warning that the job
  itself catches gets "Or as little as", but this gets nothing.
- **A warning that's blocked and waiting counts as past.** A job that blocks TERM under `timeout 2`
  was told `inf` at 3s, while /proc showed the TERM as pending. It ended as soon as it unblocked it.
- **A described wrapper can go unseen.** That happened to a Perl watchdog that sets `$0`, and to
  `node --unhandled-rejections strict guard.js 2 job`. Both gave `inf`, and exit status 0 with
  `--need 1h`, under 2s before the job ended.
- **A person's TERM to a wrapper with `passes_on_warnings` isn't seen.** With a `kill_after` of 2 and
  a `timeout` of 100, `--brief` said 99, and the job was killed 1.9s later.

Other answers that could mislead:
- A `kill_after` of 30 that the same wrapper's `kill_at` cuts to 3s reads "3s, not cut short".
- The helper in `helper & sleep 3; exec timeout 4 job` was told 0 when the TERM was 3.7s away.
- After three XCPUs, a soft limit that was set to 1s is shown with a present value of 4s.
