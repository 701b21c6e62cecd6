# Notes

## Rules that must always hold
1. A trip's group depends only on where and when it was requested, and nothing afterward changes it.
   So an EXTEND that would give a recorded request another label, in its zone or one that touches
   it, gets `conflict`. No other request stands in its way.
2. No trip is included if its zone, or one that touches it, had the other setting during the
   washout before the request. No other trip in a block is excluded.
3. Every request is counted exactly once, as included or as excluded with a reason, however often
   it's sent.
4. A block isn't summarized until it's over and all of its trips have ended or timed out. ESTIMATE
   uses nothing from a period until that's true of all of its covered blocks.
5. A summary doesn't change unless an event arrives late or the clock is rewound.
6. In the comparison, a busy block counts for no more than a quiet one.
7. Whatever was answered with OK survives a crash.
8. A rejected line changes nothing, whatever its command.
9. If one zone touches another, the other touches it.
10. A START with numbers gets OK exactly when the plan has a schedule, and has just that many zones
    and borders. That goes for a started experiment too, in which it changes nothing.
11. When every block is covered and finished, ESTIMATE's five usual fields equal COMPARE's, whatever
    the period.
12. Adding an exact copy of every zone, with its trips, changes no difference, standard error or
    interval.
13. An EXTEND adds all of its blocks or none. It never moves or removes a block that a zone already
    had, or changes its setting, and repeating one that got OK changes nothing.
14. While the server runs with 48 MB or more, a whole line that it can't carry out gets an `ERR`
    before its connection is closed.

## Other rules
Lines:
- A blank line gets no reply, and a last line with no line ending isn't run.
- A line's hour runs from its first byte, and its connection is then closed with no reply.
- Times are in the years 0 to 9999 in UTC, and are kept in microseconds. A leap second counts as the
  second after it.
- A malformed START is rejected first. Then come `unknown_experiment`, `no_zones` and
  `plan_mismatch`, in that order.
- A malformed ESTIMATE is rejected first, even for a bad zone name at the end of the line. Then come
  `bad_period`, `unknown_experiment` and `unknown_zone`, in that order.
- For an EXTEND or an ESTIMATE, `unknown_zone` names the first zone on the line that has no schedule.
- Of lines that are sent together, the one that meets a damaged trip is the one that gets `ERR down`.

Trips and blocks:
- A trip with events but no request is `awaiting_request`. It's in no block, and never times out.
- An ending at or after the deadline is shown on the trip, which has timed out all the same. One
  that's stamped before the request still ends the trip.
- A pickup gives a wait only if it's at or after the request, and before the trip ended or timed
  out. Waits are measured in whole milliseconds.
- An event that's only a repeat is never counted as late.
- A CLOCK that's earlier than the clock is ignored, and so is a REWIND that's later. After a REWIND,
  blocks that are no longer finished lose their summaries until they finish again.
- SUMMARIES skips unfinished blocks, so to see those that have finished since, list from the start.

Waiting:
- With a neighbor's feed days ahead, each EXTEND's reply comes within 10 s of the one before, and no
  other feed waits over 5 s. README.md's worst case is the exception.
- A run of ESTIMATEs holds up other feeds no more than one does, even a feed that's only now
  connecting.
