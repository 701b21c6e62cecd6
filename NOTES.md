# Notes

## Open questions about the spec
- **What should happen to a request that arrives after its block was summarized?** Excluding it
  would make its group depend on something other than where and when it was made. So it gets its
  usual label, and the summary is corrected and counts it in `late_events`. The price is that a
  summary is only final if the sender keeps the promise that it makes with CLOCK.
- **When does a neighbor taint a trip?** A request gives only its zone, so here a trip is excluded
  if any touching zone had the other setting at any time in the washout before it. A schedule that
  always keeps touching zones on opposite settings therefore excludes every trip.
- **What is the setting outside the schedule?** Here the rule is off. So a zone's first `on` block
  begins with a switch, and its first `off` block doesn't.
- **Whose clock times a trip out?** Here it's the sender's, moved by CLOCK, so that a replay of
  last week gives the same answers as the live stream did.
- **What is compared?** The spec names no measure. Here they are the rates of completion,
  cancellation and timeout, the fare per request, and the wait for a pickup.
- **Should START be refused once a line of its plan has been rejected?** Here it isn't. So if a
  plan is sent all at once with a mistyped TOUCH, it starts without that border, and trips that the
  neighbor taints are included. The only remedy is a new experiment. START could instead give the
  number of zones and borders that it expects, which would also stop one that's sent too early.
- **Can a zone that's outside the experiment taint one that's in it?** Here a TOUCH needs a schedule
  for both zones, so it can't, though the rule is always off there. To make it count, give it one
  `off` block before the experiment begins.
- **Should a summary show that it changed after a REWIND?** Here it doesn't. An event at or after
  the rewound clock isn't late, so the block comes back with new numbers and the same `late_events`.
- **Should old experiments be removable?** Here nothing removes one that has started, so its plan
  and its blocks' totals take memory for good, and any client can add more of them.

## Rules that must always hold
1. A trip's group depends only on where and when it was requested. Nothing afterward changes it.
2. No trip is included if its zone, or one that touches it, had the other setting during the
   washout before the request. No other trip in a block is excluded.
3. Every request is counted exactly once, as included or as excluded with a reason, however often
   it's sent.
4. A block isn't summarized until it's over and all of its trips have ended or timed out.
5. A summary doesn't change unless an event arrives late or the clock is rewound.
6. In the comparison, a busy block counts for no more than a quiet one.
7. Whatever was answered with OK survives a crash.
8. A rejected line changes nothing, so a REQUEST that's rejected isn't counted.
9. If one zone touches another, the other touches it.

## Other rules
- A trip has one request, one pickup and one ending. A second that differs gets `ERR conflict`, and
  the first stands. So does a second, different schedule for a zone.
- A trip with events but no request is `awaiting_request`. It's in no block, and never times out.
- A late event that arrives before its trip's request counts in STATUS's `late_events`, but in no
  block's. One that's only a repeat counts in neither.
- An ending at or after the deadline is shown on the trip, which has timed out all the same. One
  that's stamped before the request still ends the trip.
- A pickup gives a wait only if it's at or after the request, and before the trip ended or timed
  out. Waits are measured in whole milliseconds, and times in microseconds.
- Times are in the years 0 to 9999 in UTC, and a leap second counts as the second after it.
- A block with no requests is summarized too.
- SUMMARIES skips unfinished blocks, so to see those that have finished since, list from the start.
- A CLOCK that's earlier than the clock is ignored, and so is a REWIND that's later. After a REWIND,
  blocks that are no longer finished lose their summaries until they finish again.
- A blank line gets no reply, and a last line with no line ending isn't run.
- The line that got `ERR down`, and those after it, may have been saved all the same.
- Nothing extends the schedule of an experiment that has started.
