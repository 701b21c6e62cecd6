# Reviews

## 2027-01-08, at dcc81ae
One bug, in EXTEND on a large experiment. I saw no wrong label, count or estimate, and no lost data.

### Bug: EXTENDs that are sent together stall every feed for minutes, and can get `ERR down` each time
**Input.** Twenty zones touch an outside zone, which is set up as README.md advises. That zone's
feed is a week ahead of the others, as in a replay. Send:

    EXPERIMENT m 300 3600
    SCHEDULE m suburb 2026-03-01T00:00:00Z off 2026-03-01T00:00:01Z
    SCHEDULE m z0 2026-03-01T23:00:00Z off 2026-03-02T00:00:00Z      (and so on, to z19)
    TOUCH m suburb z0                                                (and so on, to z19)
    START m 21 20
    REQUEST m t0 2026-03-02T00:00:00Z suburb     (3,000,000 trips, evenly over the next 7 days)

Then send this line for 19 of the zones, in one write. Meanwhile, on another connection, send a
REQUEST to a different experiment every 50 ms.

    EXTEND m z0 2026-03-02T00:00:00Z on 2026-03-05T12:00:00Z off 2026-03-09T00:00:00Z

**The right answer** is `OK` for each line, within seconds. The suburb's requests are `unscheduled`
before and after, and the other zones have none, so it's the last row of README.md's table that
applies. README.md says to send many lines at once, and to send them again after `ERR down`. It
allows "a second or two" for each million requests that an EXTEND checks.

**What it did,** on four otherwise idle cores, with no memory limit and a sound disk:
- After 206 s, the first line got `ERR down send this line and those after it again`, and no block
  was added. The log has `the store failed: it took too long, so it wasn't saved`.
- Sent again as it asked, the lines got the same reply after 285 s.
- Each time, a REQUEST to the other experiment waited 120 s for its reply.
- Sent one at a time, with no other feed, the same lines all got `OK`. That took 200 s, which is
  3.5 s for each million requests and each line.

With 1,000,000 requests, on a busier machine, 20 lines sent together got `OK` after 83 s, and the
other experiment's feed waited for all of that time.

### For the owner to decide
I saw each of these, and don't count them as bugs.
1. **An EXTEND can't be taken back.** `EXTEND m north 2026-03-02T13:00:00Z on 2062-03-02T14:00:00Z`,
   with its mistyped year, gets `OK`. The zone is then on for 36 years, and the corrected line gets
   `conflict`. The ticket's first rule requires this, and anyone who can connect can do it to a
   started experiment. Should there be a limit on how far an EXTEND reaches?
2. **A live feed can leave a plan half extended.** North and south touch, and both end at 10:00.
   North is extended with `10:00 on 12:00`, and a request in north at 10:01 arrives before south's
   line does. South's same line gets `conflict`, so north's trips go on being excluded as `neighbor`
   until south is given later blocks. Likewise, one request after a schedule's end bars any block
   that would hold it. This is the open question in NOTES.md.
3. **An ending that's stamped before its request counts.** A trip that was requested at 08:10 and
   completed at 07:20 is `completed`, and its fare is in the summary with no warning.
4. **A REWIND hides a correction.** After a REWIND, a new request and the same CLOCK, a finished
   block went from 1 request to 2, with `late_events` still 0. Anyone who can connect can do that.
5. **A connection is closed after 60 s in the middle of a line,** with no `ERR`. README.md only
   mentions an hour of silence. A quiet feed that's written through a buffered pipe would meet this.
6. **EXTEND on a zone with a million blocks needs more room than README.md suggests.** I sent 100
   one-block EXTENDs, one at a time, while six connections ran COMPARE or ESTIMATE. The data folder
   grew from 0.5 GB to 3.6 GB, and was back to 0.3 GB after a restart. With `STET_MEMORY=256M`, one
   of them ran out of memory, and its connection was closed with no reply.

### What else I tried
- 650 random streams against a model of my own, written from README.md. They had about 13,000
  accepted EXTENDs, 5,000 repeats and 1,800 label conflicts, with late events, REWINDs, times on both
  sides of 1970, six callers at once, and restarts. Labels, summaries, differences, standard errors
  and intervals all agreed.
- Data from the builds at 747815e and 2dbf358, with kills during the new build's first start, and
  then EXTENDs over the old trips.
- EXTENDs racing with each other and with requests, through 12 kills and stops. Every `OK` survived.
- The years 0 and 9999, offsets, long fractions, bad fares and names, lines around 1 MiB, a client
  that closes its sending side, and an unknown command in the middle of a stream.
- A million blocks in one zone, each with a trip. Listing all of its summaries took 11 s.
- A second server on the same folder through a link, and a journal that was cut short or removed.
  The server refused to start in each case.
