# Reviews

## 2027-01-08, at dcc81ae
One bug, in EXTEND on a large experiment. I saw no wrong label, count or estimate, and no lost data.

### Bug: EXTENDs that are sent together stall every feed for minutes, and can get `ERR down` each time
**Input.** Twenty zones touch an outside zone, which is set up as README.md advises. That zone's
feed is a week ahead of the others, as in a replay. Send:

    EXPERIMENT m 300 3600
    SCHEDULE m suburb 2026-03-01T00:00:00Z off 2026-03-01T00:00:01Z
    SCHEDULE m z0 2026-03-01T23:00:00Z off 2026-03-02T00:00:00Z      (and so on, to z19)
    TOUCH m suburb z0                                                (and so on, to z19)
    START m 21 20
    REQUEST m t0 2026-03-02T00:00:00Z suburb     (3,000,000 trips, evenly over the next 7 days)

Then send this line for 19 of the zones, in one write. Meanwhile, on another connection, send a
REQUEST to a different experiment every 50 ms.

    EXTEND m z0 2026-03-02T00:00:00Z on 2026-03-05T12:00:00Z off 2026-03-09T00:00:00Z

**The right answer** is `OK` for each line, within seconds. The suburb's requests are `unscheduled`
before and after, and the other zones have none, so it's the last row of README.md's table that
applies. README.md says to send many lines at once, and to send them again after `ERR down`. It
allows "a second or two" for each million requests that an EXTEND checks.

**What it did,** on four otherwise idle cores, with no memory limit and a sound disk:
- After 206 s, the first line got `ERR down send this line and those after it again`, and no block
  was added. The log has `the store failed: it took too long, so it wasn't saved`.
- Sent again as it asked, the lines got the same reply after 285 s.
- Each time, a REQUEST to the other experiment waited 120 s for its reply.
- Sent one at a time, with no other feed, the same lines all got `OK`. That took 200 s, which is
  3.5 s for each million requests and each line.

With 1,000,000 requests, on a busier machine, 20 lines sent together got `OK` after 83 s, and the
other experiment's feed waited for all of that time.

### For the owner to decide
I saw each of these, and don't count them as bugs.
1. **An EXTEND can't be taken back.** `EXTEND m north 2026-03-02T13:00:00Z on 2062-03-02T14:00:00Z`,
   with its mistyped year, gets `OK`. The zone is then on for 36 years, and the corrected line gets
   `conflict`. The ticket's first rule requires this, and anyone who can connect can do it to a
   started experiment. Should there be a limit on how far an EXTEND reaches?
2. **A live feed can leave a plan half extended.** North and south touch, and both end at 10:00.
   North is extended with `10:00 on 12:00`, and a request in north at 10:01 arrives before south's
   line does. South's same line gets `conflict`, so north's trips go on being excluded as `neighbor`
   until south is given later blocks. Likewise, one request after a schedule's end bars any block
   that would hold it. This is the open question in NOTES.md.
3. **An ending that's stamped before its request counts.** A trip that was requested at 08:10 and
   completed at 07:20 is `completed`, and its fare is in the summary with no warning.
4. **A REWIND hides a correction.** After a REWIND, a new request and the same CLOCK, a finished
   block went from 1 request to 2, with `late_events` still 0. Anyone who can connect can do that.
5. **A connection is closed after 60 s in the middle of a line,** with no `ERR`. README.md only
   mentions an hour of silence. A quiet feed that's written through a buffered pipe would meet this.
6. **EXTEND on a zone with a million blocks needs more room than README.md suggests.** I sent 100
   one-block EXTENDs, one at a time, while six connections ran COMPARE or ESTIMATE. The data folder
   grew from 0.5 GB to 3.6 GB, and was back to 0.3 GB after a restart. With `STET_MEMORY=256M`, one
   of them ran out of memory, and its connection was closed with no reply.

### What else I tried
- 650 random streams against a model of my own, written from README.md. They had about 13,000
  accepted EXTENDs, 5,000 repeats and 1,800 label conflicts, with late events, REWINDs, times on both
  sides of 1970, six callers at once, and restarts. Labels, summaries, differences, standard errors
  and intervals all agreed.
- Data from the builds at 747815e and 2dbf358, with kills during the new build's first start, and
  then EXTENDs over the old trips.
- EXTENDs racing with each other and with requests, through 12 kills and stops. Every `OK` survived.
- The years 0 and 9999, offsets, long fractions, bad fares and names, lines around 1 MiB, a client
  that closes its sending side, and an unknown command in the middle of a stream.
- A million blocks in one zone, each with a trip. Listing all of its summaries took 11 s.
- A second server on the same folder through a link, and a journal that was cut short or removed.
  The server refused to start in each case.

## 2027-01-08, at 6c8d112
A second review of the same code, which looked where the first didn't. I found no separate bug, but
the one above is wider than was reported: it doesn't need lines to be sent together. I saw no wrong
label, count or estimate, and no lost data.

### Bug: a single EXTEND can stall every feed for minutes, and get `ERR down` each time
**Input.** An outside zone touches 100 zones, which is the limit, and its feed is ahead of theirs:

    EXPERIMENT m 300 3600
    SCHEDULE m suburb 2026-03-01T00:00:00Z off 2026-03-01T00:00:01Z
    SCHEDULE m z0 2026-03-01T23:00:00Z off 2026-03-02T00:00:00Z      (and so on, to z99)
    TOUCH m suburb z0                                                (and so on, to z99)
    START m 101 100
    REQUEST m t0 2026-03-02T00:00:00Z suburb     (9,000,000 trips, evenly over the next 21 days)

Then send just this line:

    EXTEND m z3 2026-03-02T00:00:00Z on 2026-03-09T00:00:00Z off 2026-03-23T00:00:00Z

**The right answer** is `OK`, since no label would change. At README.md's "a second or two" for each
million requests, it should come within about 18 s.

**What it did,** on four otherwise idle cores, with no memory limit and a sound disk:
- It replied `ERR down` after 170 s, and again after 174 s when the line was resent. No block was
  added. Each time, a REQUEST to another experiment waited 120 s.
- After a restart, with no other client, it replied `ERR down` after 173 s. So sending lines one at
  a time, or stopping the feeds, is no way around it.
- Earlier, at 3 and 6 million requests, such lines for z0 to z2 got `OK` after about 52 s and 109 s,
  and the other feed waited throughout. That's 18 s for each million requests and each line, where
  the first review saw 3.5 s with 20 neighbors.

### For the owner to decide
I saw each of these, and don't count them as bugs. Times are on 2026-03-02.
1. **A script can start an experiment with the wrong washout, for good.** Send
   `EXPERIMENT n 30 3600` by mistake, and then the corrected script, all at once:
   `EXPERIMENT n 300 3600`, a SCHEDULE and `START n 1 0`. Its first line gets `conflict`, but START
   gets `OK`, and the washout stays at 30 s. A counted START also gets `OK` after a rejected EXTEND.
   README.md's advice to check the replies first is only for a plain START. Should START check the
   settings and the blocks too?
2. **A rejected EXTEND among good ones leaves a hole for good.** North ends at 10:00. Send
   `10:00 of 11:00`, with its typo, and `11:00 on 12:00` together. The second gets `OK`, so the
   corrected first gets `conflict`, though no request was ever sent.
3. **A request in a misspelled zone can't be corrected.** `North` for `north` gets `OK` as
   `unscheduled`, and the corrected line gets `conflict`. A feed with that mistake loses all of its
   trips from the comparison.
4. **REWIND doesn't take back the late counts from a mistyped CLOCK.** After a CLOCK in 2062, one
   punctual trip, a REWIND and the right CLOCK, the block's summary has `late_events` 2.
5. **Experiments that can't be removed fill the memory.** With `STET_MEMORY=256M`, requests got
   `ERR down` partway through the sixth experiment of 300,000 blocks, whose plan had been accepted.
   An ESTIMATE's connection was then reset with no reply. The reply only says to send again, and
   only the log gives the reason. A restart kept everything, and freed some room.
6. **An ESTIMATE whose caller has gone still holds up later ones.** On a million blocks, 20 callers
   each hung up after half a second. The next ESTIMATE took 42 s, where it takes 0.2 s alone. A
   dashboard that times out and retries would meet this.
7. **Damage inside a file of trips isn't noticed at the start.** With two bits flipped, the server
   started and took a new trip. TRIP for a damaged trip got `ERR down`, and its resent REQUEST had
   the connection reset with no reply. A feed that resends, as README.md says, would stop at that line.

### What else I tried
- A month's stream of 5.2 million trips with random ids, in 64 MB. It had four feeds, daily EXTENDs
  and ten kills. All 144,200 summaries agreed with my own totals.
- ESTIMATE over 26,000 to 158,000 ready periods, with waiting ones among them, chosen zones, and
  fares that nearly tie at the limit. Standard errors and intervals agreed with exact fractions.
- Paging TRIPS and SUMMARIES around multiples of 1,000, with names that are prefixes of each other
  or all punctuation, and blocks that start a microsecond before 1970, before and after a restart.
- 10,000 zones and 500,000 borders with the longest names, through a restart, DISCARD, START and an
  EXTEND of every zone. Also a 30-day washout over 100 neighbors with 9,900 blocks each.
- Sixteen COMPAREs at once on a million recent blocks, which kept no feed waiting for over 50 ms.
  In 256 MB, four experiments' largest ESTIMATEs at once, and 28 callers sending lines of nearly 1 MiB.
- Writes that fail and then work again, and a data folder that's replaced while in use. Both gave
  `ERR down`, and every `OK` was kept. With a file of trips cut short or missing, it refused to start.
