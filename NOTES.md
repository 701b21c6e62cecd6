# Notes

## Open questions about the spec
- Should the server refuse to start with under 48 MB, which is the least that its store asks for? It
  only logs a warning. In a full 32 MB, the runtime may stop even the task that sends `ERR down`, so
  rule 18 can't be kept there.

## Rules that must always hold
1. A trip's group depends only on where and when it was requested. Nothing afterward changes it.
2. No trip is included if its zone, or one that touches it, had the other setting during the
   washout before the request. No other trip in a block is excluded.
3. Every request is counted exactly once, as included or as excluded with a reason, however often
   it's sent.
4. A block isn't summarized until it's over and all of its trips have ended or timed out.
5. A summary doesn't change unless an event arrives late or the clock is rewound.
6. In the comparison, a busy block counts for no more than a quiet one.
7. Whatever was answered with OK survives a crash.
8. A rejected line changes nothing, so a REQUEST that's rejected isn't counted.
9. If one zone touches another, the other touches it.
10. A START with numbers gets OK exactly when the plan has a schedule, and has just that many zones
    and borders.
11. A START that's refused changes nothing.
12. ESTIMATE uses nothing from a period until all of its covered blocks are finished.
13. When every block is covered and finished, ESTIMATE's five usual fields equal COMPARE's, whatever
    the period.
14. Adding an exact copy of every zone, with its trips, changes no difference, standard error or
    interval.
15. An EXTEND never moves or removes a block that a zone already had, or changes its setting.
16. An EXTEND adds all of its blocks or none, and repeating one that got OK changes nothing.
17. An EXTEND that would give a recorded request another label, in its zone or one that touches it,
    gets `conflict`. No other request stands in its way.
18. While the server runs, a whole line that it can't carry out gets an `ERR` before its connection
    is closed.

## Other rules
- A request that arrives after its block was summarized gets its usual label. The summary is
  corrected, and counts it in `late_events`. So a summary is only final if the sender keeps the
  promise that it makes with CLOCK.
- A neighbor taints a trip if it had the other setting at any time in the washout before the
  request. A schedule that always keeps touching zones on opposite settings excludes every trip.
- Outside the schedule, the pricing rule is off. So a zone's first `on` block begins with a switch,
  and its first `off` block doesn't.
- A trip times out by the sender's clock, which CLOCK moves, so a replay of last week gives the same
  answers as the live stream did.
- The measures are the rates of completion, cancellation and timeout, the fare per request, and the
  wait for a pickup.
- A TOUCH needs a schedule for both zones, since that's what catches a typo. So a zone outside the
  experiment only taints its neighbor if it's given a schedule too.
- A malformed START is rejected first. Then come `unknown_experiment`, `no_zones` and
  `plan_mismatch`, in that order.
- Once an experiment has started, a START with the right numbers gets OK, and one with wrong numbers
  gets `plan_mismatch`. Neither changes anything.
- A summary carries no sign of a REWIND. An event at or after the rewound clock isn't late, so a
  block can come back with new numbers and the same `late_events`.
- A started experiment can't be removed, since anyone who can connect could then destroy its
  results. Its plan and its blocks' totals take memory for good.
- A trip has one request, one pickup and one ending. A second that differs gets `ERR conflict`, and
  the first stands. So does a second, different schedule for a zone.
- A trip with events but no request is `awaiting_request`. It's in no block, and never times out.
- A late event that arrives before its trip's request counts in STATUS's `late_events`, but in no
  block's. One that's only a repeat counts in neither.
- An ending at or after the deadline is shown on the trip, which has timed out all the same. One
  that's stamped before the request still ends the trip.
- A pickup gives a wait only if it's at or after the request, and before the trip ended or timed
  out. Waits are measured in whole milliseconds, and times in microseconds.
- Times are in the years 0 to 9999 in UTC, and a leap second counts as the second after it.
- A block with no requests is summarized too.
- SUMMARIES skips unfinished blocks, so to see those that have finished since, list from the start.
- A CLOCK that's earlier than the clock is ignored, and so is a REWIND that's later. After a REWIND,
  blocks that are no longer finished lose their summaries until they finish again.
- A blank line gets no reply, and a last line with no line ending isn't run.
- Of lines that are sent together, the one that meets a damaged trip is the one that gets `ERR down`.
- If the store can't take a line and doesn't say why, `ERR down` may take 10 s longer, while the
  server looks for damage.
- A line's hour runs from its first byte, and its connection is then closed with no reply.
- The clock has no say in an EXTEND. New blocks that it has already passed are finished at once.
- A SCHEDULE is only a repeat if it has just the blocks of the zone's original line. One that also
  has blocks that an EXTEND added gets `conflict`.
- EXTEND's `unknown_zone` names the zone. Its `conflict` gives the end of the zone's last block if
  it starts too early, and otherwise names a trip whose label would change.
- With a neighbor's feed days ahead, each EXTEND's reply comes within 10 s of the one before, and no
  other feed waits over 5 s. README.md's worst case is the exception.
- A malformed ESTIMATE is rejected first, even for a bad zone name at the end of the line. Then come
  `bad_period`, `unknown_experiment` and `unknown_zone`, in that order. The last names the first
  zone on the line that has no schedule.
- A covered block that starts before `until` is waited for and used whole, however late it ends.
- A zone whose used blocks have no included trips at all isn't in `one_sided`.
- On the largest plan, any ESTIMATE takes at most a few seconds longer than COMPARE. A run of them
  holds up other feeds no more than one does, and that includes a feed that's only now connecting.
