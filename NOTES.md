# Notes

## Open questions
- **Is TERM a forced stop?** It's taken to be a warning, since a job can catch it. Only KILL is a
  forced stop. So a plain `timeout 60` never makes a retry impossible, only doubtful.
- **What is a retry's earliest start?** The running attempt could fail right now, and so could each
  later one. So it's now plus the pauses before that retry, and inner timeouts add nothing to it.

## Rules that must always hold
1. A retry is called impossible only if its earliest start falls after an enclosing forced stop.
2. Each wrapper's clock runs from its own start.
3. A processor limit applies to one process, by that process's own use and rate.
4. An estimate is never shown as a fixed deadline, and never makes a retry impossible.
5. I'm never told that I have more time than a forced stop on the timeline leaves me.
6. Every cleanup period that an outer deadline would cut short is shown.
7. The tool only looks: it never signals a process or changes a file.
