# Switchback
Switchback is a TCP server for economists who test a pricing rule by switching it on and off in
different parts of a city. You send it the schedule, and then stream ride requests, pickups,
cancellations and completions. It tells you which setting each trip counts for, and leaves out the
trips that the other setting may have affected. Then it compares the two settings, and says how sure
that comparison is.

## The main ideas
- A **zone** is a part of the city with a schedule of its own. Zones that touch are **neighbors**,
  and each such pair is a **border**.
- A **block** is a stretch of time in which one zone has the rule `on` or `off`. A trip belongs to
  the block in which it was requested, whatever happens to it afterward. In the comparison, a busy
  block counts for no more than a quiet one.
- The **washout** is how long a setting's effects take to wear off. A trip is excluded if its zone,
  or a neighbor, had the other setting within the washout before its request.
- A trip's **label** gives its block and that block's setting, and says whether the trip is included.
  If it isn't, the label says why. A label never changes.
- The **clock** is the time before which you promise that every event has been sent. It only moves
  when you move it, so a replay of last week gives the same answers as the live stream did.
- The **timeout** is how long after its request a trip has to end. A block is **finished** once the
  clock has reached its end, and all of its trips have ended or timed out. Only finished blocks are
  summarized and compared.

## Running an experiment
Build the server and start it. There's no sign-in or encryption, so listen only where you trust
everyone who can connect.

    stet build
    tmp/main --listen 127.0.0.1:7070 --data data

In another terminal, paste each of the following steps into the same bash.

**1. Connect.** You send lines of text, and each gets one line in reply.

```bash
exec 3<> /dev/tcp/127.0.0.1/7070
send() { echo "$*" >&3; read -r reply <&3; echo "$reply"; }
at() { echo "2026-03-02T$1:00Z"; }
```

**2. Send the plan.** This experiment is named `surge`. Its washout is 300 seconds, and its timeout
is 3600. It has two zones that touch, and the south makes its last switch half an hour late.

```bash
send EXPERIMENT surge 300 3600
send SCHEDULE surge north $(at 08:00) on $(at 09:00) off $(at 10:00) on $(at 11:00) off $(at 12:00)
send SCHEDULE surge south $(at 08:00) on $(at 09:00) off $(at 10:00) on $(at 11:30) off $(at 12:00)
send TOUCH surge north south
```

**3. Start it.** This [can't be undone](#what-cant-be-undone), so first check that every line got
`OK`. The numbers say that you expect the plan to have two zones and one border.

```bash
send START surge 2 1
```

**4. Send the trips.** The reply to a request is its label.

```bash
send REQUEST surge t1 $(at 09:02) north
send REQUEST surge t2 $(at 11:10) north
for zone in north south; do
  for trip in 08=1200 09=1000 10=1600 11=1100; do
    hour=${trip%=*} cents=${trip#*=}
    send REQUEST surge $zone$hour $(at $hour:40) $zone
    send PICKUP surge $zone$hour $(at $hour:44)
    send COMPLETE surge $zone$hour $(at $hour:55) $cents
  done
done
```

The trip t1 comes too soon after the north's switch, and t2 comes while the south is still on, so
both are excluded. The other eight are included. The first three replies are:

    OK {"block":"2026-03-02T09:00:00Z","arm":"off","included":false,"reason":"recent_switch"}
    OK {"block":"2026-03-02T11:00:00Z","arm":"off","included":false,"reason":"neighbor"}
    OK {"block":"2026-03-02T08:00:00Z","arm":"on","included":true,"reason":null}

**5. Move the clock, and ask for an estimate.** By 12:30, t1 and t2 have timed out, and every block
is finished. ESTIMATE takes the times to cover, and the length in seconds of the periods that it
treats as independent.

```bash
send CLOCK surge $(at 12:30)
send ESTIMATE surge $(at 08:00) $(at 12:00) 3600
```

The reply begins `OK {"ready":4,"waiting":0,"one_sided":[],` and has an entry like this for each
measure:

    "fare_per_request":{"on":1400.000000,"off":1050.000000,"difference":350.000000,"on_blocks":4,"off_blocks":4,"periods":4,"std_error":252.487623,"low":-453.415618,"high":1153.415618}

Fares were 350 cents higher with the rule on. But the 95% interval, from `low` to `high`, includes
0, so these four hours can't tell that from noise. Before a real experiment, read
[how to choose the period](#how-sure-the-comparison-is) and the [warnings](#warnings).

## What's proved, and what's only tested
These rules are **proved**, for data that began empty and was written by this server:
- Every request is in the block that it was made in, and is excluded exactly when the table under
  [Labels](#labels) says so. Zones touch both ways. Nothing changes a request or its label, not even
  an EXTEND, and a trip's report has that label.
- STATUS counts each request once, and each trip that's awaiting one. Each number in a summary, apart
  from `late_events`, is the total over that block's trips. An excluded trip adds nothing to a measure.
- A trip that ends before its timeout has run out has that ending as its outcome. Any other requested
  trip times out exactly when the clock reaches that deadline.
- A block is finished exactly when the clock has reached its end, and the ending or deadline of each
  of its trips. A page of SUMMARIES has only finished blocks, in order and once each, and skips none.
- Only a REWIND or a late event, which is one stamped before the clock, changes or takes back a
  summary. An event that changes a finished block adds one to the block's stored count of late events.
- In COMPARE, each finished block with something to measure gives one value to its own setting, and
  no other block gives any. A setting's mean is the plain mean of its values, and the difference is
  on minus off. Values and means are rounded to the nearest millionth.
- ESTIMATE counts its ready and waiting periods rightly, and compares just the ready ones' covered
  blocks. When every block is covered and finished, that comparison is COMPARE's, whatever the period.
- A rejected command changes nothing. What an accepted one says is stored, and it changes nothing
  else that you've sent. An event, a CLOCK or a REWIND is rejected only if its experiment hasn't
  started, or the event contradicts an earlier one.
- A START with numbers gets OK exactly when the plan has a schedule, and just that many zones and
  borders. A mismatch is reported with the plan's own numbers. So if you count your borders rightly
  and the plan has no others, it can't start with one missing.
- A started plan only changes by gaining blocks at the end of a zone's schedule. An EXTEND adds all
  of its blocks or none, and repeating one that got OK changes nothing. Its checks only refuse it for
  a reason under [Running longer](#running-longer), and a trip that they name really would need
  another label.

The proofs begin once a line is parsed, and end before its reply is written as text. They take the
store's word for what it saves and reads back, and they don't rule out a panic, or running out of
memory or time. For example, a block's totals could overflow if it had over 3 billion trips.

Four rules are also **checked on every write**, which isn't saved if it breaks one. A started plan
only gains blocks at a zone's end, a request never changes, the experiments' counts add up to the
number of requests, and each trip's block has a record of its ending or its deadline to wait for.

Everything else is **only tested**:
- ESTIMATE's standard error and interval are only tested. So are its `one_sided` and `periods`, that
  all of those use just the ready periods, and that a copy of every zone changes no difference,
  standard error or interval. Student's t is checked up to 5,000 degrees of freedom.
- Parsing, JSON, the text after `ERR`, passing each query its arguments, `next`, `late_events`, and
  the rest of STATUS, TRIP and TRIPS are only tested. Every query's whole reply is compared with a
  plain model's after each line of random streams.
- For EXPERIMENT, SCHEDULE, EXTEND, TOUCH and DISCARD, it's proved when each one's own checks accept
  a line, but only tested that nothing else turns it away. So are the count of a plan's blocks, the
  limits behind `too_large`, and that an EXTEND's `conflict` over a trip comes before `too_large`.
- Simulations test that confirmed lines survive crashes, power cuts and a failing disk. They also
  try clients that race, lines that are sent together or slowly, and `ERR down`.
- Scripts test the time and memory that the largest plans take, that feeds go on meanwhile, that
  trips don't fill the memory, and the reasons for `ERR down`. EXTEND's memory and disk under
  queries, and opening an older build's actual files, were only tried by hand.

## Reference
### Commands
A command is a line of words, the second of which is the experiment's name. The reply is one line:
`OK`, `OK` and some JSON, or `ERR`, a word and an explanation. Names are 1 to 64 letters, digits or
`-_.:`, and times are RFC 3339 with any offset.

| Command | What it does |
|-|-|
| `EXPERIMENT x washout timeout` | Begins a plan. Both are in seconds, up to 30 days. |
| `SCHEDULE x zone time on time off time …` | Gives a zone its blocks. Between each two times is `on`, `off` or `gap`. A block includes its start, but not its end. |
| `EXTEND x zone time on time off time …` | Adds blocks to the end of a zone's schedule, before or after START. It's written as SCHEDULE is. |
| `TOUCH x zone zone` | Says that two scheduled zones touch each other. |
| `START x zones borders` | Fixes the zones and borders and opens the plan for events, if it has exactly that many zones with a schedule, and that many borders. Each is from 0 to 1000000, in digits. |
| `START x` | Does the same, however many the plan has. |
| `DISCARD x` | Removes a plan that hasn't started. |
| `REQUEST x trip time zone` | Records a request, and replies with its label. |
| `PICKUP x trip time`, `CANCEL x trip time`, `COMPLETE x trip time fare` | Record the rest, in any order, even before the request. A fare is in cents, up to 1,000,000,000. |
| `CLOCK x time` | Promises that every event before this time has been sent. **Nothing times out or is summarized until you send this.** With several feeds, send the slowest one's time. |
| `REWIND x time` | Takes back a CLOCK that went too far. |
| `TRIP x trip`, `TRIPS x` | Give one labeled trip, or all of them by name. |
| `SUMMARIES x` | Gives the finished blocks, by zone and time. |
| `COMPARE x` | Compares `on` with `off` over the blocks that have finished so far. |
| `ESTIMATE x from until seconds zone …` | Does the same for chosen dates and zones, with a standard error and a 95% interval. Name no zone to cover them all. |
| `STATUS x` | Gives the plan's numbers of `zones`, `blocks` and `borders`, the clock, and how many requests were included and excluded. |

A listing has up to 1,000 items. If its `next` isn't null, add that to the command for more.

`OK` means that the line is on disk. Events, CLOCK and the lines that build a plan are harmless to
repeat, so after `ERR down` or a lost connection, go on from the line that got `ERR down`, or the
first that got no reply. Send many events at once for speed, but read the replies as you go. START
and EXTEND need more care, as the [warnings](#warnings) say.

The server closes a connection after an hour of silence. A line may take up to an hour to arrive.
After that the connection is closed, and the partial line isn't run.

**A script should always give START its numbers.** A border is a pair of zones that touch, and counts
once, however often and in whichever order it was sent. If a zone or a border is missing, or there's
one too many, the reply has the plan's own numbers, and the plan stays open for you to finish or
discard:

    ERR plan_mismatch the plan has zones=2 borders=0

Only the numbers are compared, so this won't catch a TOUCH that names the wrong scheduled zone.

### Errors
One of these words follows `ERR`. Except after `down`, the line has changed nothing.

| Word | Meaning |
|-|-|
| `unknown_command` | There's no such command. The connection is then closed. |
| `bad_arguments` | The command has too many words, or too few. |
| `bad_name`, `bad_time`, `bad_fare` | A name, a time or a fare is malformed or out of range. |
| `bad_seconds` | A washout isn't from 0 to 2592000, or a timeout isn't from 1 to 2592000. |
| `bad_count` | One of START's numbers is malformed or out of range. |
| `bad_schedule` | The times don't rise, they lack `on`, `off` or `gap` between them, or there's no block. |
| `bad_period` | ESTIMATE's `seconds` isn't from 1 to 2592000, or its `until` isn't after its `from`. |
| `unknown_experiment`, `unknown_trip` | There's no such experiment or trip. |
| `unknown_zone` | A TOUCH, an EXTEND or an ESTIMATE names a zone with no schedule. |
| `same_zone` | A TOUCH names one zone twice. |
| `no_zones` | A START came before any schedule. |
| `plan_mismatch` | START's numbers aren't the plan's. |
| `too_large` | The plan would go over the [limits](#limits) on zones, blocks or neighbors. |
| `started` | A started experiment can't be discarded, or gain a zone or a border. |
| `not_started` | An event, a CLOCK or a REWIND came before START. |
| `conflict` | The line contradicts an earlier one, which stands. |
| `too_long` | The line is over 1 MiB. The connection is then closed. |
| `busy` | The server has no room for this connection, and closes it. |
| `down` | The server [couldn't carry out the line](#after-err-down), and closes the connection. |

### Labels
A request belongs to its zone's block at that time. It's included unless one of these applies:

| Reason | Meaning |
|-|-|
| `unscheduled` | The zone has no block then, or no schedule at all. |
| `recent_switch` | Its zone had the other setting within the washout before it. |
| `neighbor` | Its own zone didn't, but one that touches it did, or does now. |

Outside its blocks, a zone counts as off. So a zone's first block begins with a switch if it's `on`,
but not if it's `off`. A schedule that always keeps touching zones on opposite settings excludes
every trip.

### A zone outside the experiment
A TOUCH needs a schedule for both zones, since that's what catches a typo. To make a zone outside the
experiment taint its neighbor, give it one `off` block before the experiment begins, at a time when
you'll send no requests. Count it and its border in START. The example's plan would then end with:

    SCHEDULE surge suburb 2026-03-01T00:00:00Z off 2026-03-01T00:00:01Z
    TOUCH surge north suburb
    START surge 3 2

The suburb is always off, so all of the north's `on` trips are excluded, and its `off` trips aren't
affected. The suburb's own requests are `unscheduled`. Its empty block is listed in SUMMARIES, and
adds nothing to COMPARE.

### Running longer
This goes on from the example, in the same bash, and adds two blocks to each zone:

```bash
send EXTEND surge north $(at 12:00) off $(at 13:00) on $(at 14:00)
send EXTEND surge south $(at 12:00) off $(at 13:00) on $(at 14:00)
send REQUEST surge t3 $(at 12:40) north
```

Both EXTENDs get `OK`, and t3 is in the first of the new blocks, which count like any others:

    OK {"block":"2026-03-02T12:00:00Z","arm":"off","included":true,"reason":null}

Blocks are never merged, and any time between the old ones and the new is a gap. An EXTEND adds all
of its blocks or none. The first row that applies gives its reply:

| If | Reply |
|-|-|
| The line is malformed. | As for SCHEDULE |
| There's no such experiment. | `ERR unknown_experiment` |
| The zone has no schedule. | `ERR unknown_zone` |
| The zone already has all of the line's blocks, in a row. | `OK`, and nothing changes |
| The first block starts before the end of the zone's last. | `ERR conflict`, with that end |
| With these blocks, a request that's already recorded would get a different label. | `ERR conflict`, with such a trip |
| The experiment would have over 1,000,000 blocks. | `ERR too_large` |
| Otherwise, whatever the clock says. | `OK`, and the blocks are added |

**Extend every zone before you send requests for the new time.** A label never changes, so a
recorded request stands in the way of an EXTEND that would:
- put it in a block, when it was `unscheduled`.
- taint it, when it was included as `off` in a zone that touches the extended one.
- include it, when it was excluded from an `on` block as `neighbor` only because of the extended zone.

No other request does. If you get that `conflict`, start the new blocks after the requests that have
been sent, or leave a gap around them. The zone's original SCHEDULE line still gets `OK` after an
EXTEND, and changes nothing. Any other SCHEDULE for that zone gets `ERR conflict`.

### Summaries and the comparison
A trip's `outcome` is `completed` or `cancelled` if it ended less than a timeout after its request.
Otherwise it's `open` until the clock reaches that deadline, and then `timed_out`. A block is
finished once the clock has reached its end, and the ending or deadline of each of its trips. A block
with no requests is summarized too.

A summary counts all of the block's requests, and measures the included ones. An event that's
stamped before the clock still counts: its block is corrected, or reopened, and adds one to
`late_events`. If it arrives before its trip's request, only STATUS counts it as late.

**After a REWIND, list the summaries again from the start.** A summary carries no sign of one, so a
block can come back with new numbers and the same `late_events`.

The measures are `completion_rate`, `cancellation_rate`, `timeout_rate`, `fare_per_request` (in
cents, with nothing for a trip that wasn't completed) and `wait_seconds` (over the trips that were
picked up). Each is worked out for each block, and then averaged over a setting's blocks, leaving
out those with nothing to measure. `difference` is on minus off. To tell it from noise, use
ESTIMATE. A t-test over blocks is misleading, since zones that switch together share each hour's
luck.

### How sure the comparison is
ESTIMATE covers the blocks that start at or after `from` and before `until`, in the zones that you
name. Choosing zones changes no label. Time is cut into periods of `seconds`, from 1 to 2592000,
beginning at `from`, and a block belongs wholly to the period in which it starts.

**A period should hold whole draws of the random schedule,** so that blocks that were drawn together
stay together. If you drew each hour's setting by itself, use 3600 with `from` on the hour. If one
draw set a whole day's blocks, use 86400 with `from` at the start of such a day. Periods are taken
to be independent, so one that splits a draw can make the interval wrong.

| Field | Meaning |
|-|-|
| `ready` | The periods whose covered blocks are all finished, empty ones too. Only their blocks are used. |
| `waiting` | The other periods that have a covered block. A late event, a REWIND or an EXTEND can make a period wait again. |
| `one_sided` | The first 1,000 zones, by name, whose used blocks have included trips under just one setting. |
| `on` to `off_blocks` | As in COMPARE, over the used blocks. |
| `periods` | The number n of ready periods in which some block has a value for the measure. |
| `std_error` | Each of those periods is left out in turn. The squares of the changes in the difference are added up and multiplied by (n − 1) / n, and this is the square root. |
| `low`, `high` | The difference minus and plus t standard errors, where t is Student's two-sided 95% value for n − 1 degrees of freedom, to three decimals. |

The last three are null unless each setting has values in at least two periods. They're worked out
from unrounded means, and may be off by 0.00001 plus a millionth of the standard error.

**Look at `one_sided` before you trust the difference.** Those zones' blocks are used all the same,
and they weigh on only one setting. A zone beside an outside zone keeps only its `off` trips, so if
its fares are dearer, the rule seems to lower fares. The standard error doesn't show that. Ask again
and name just the other zones. Early in an experiment, a zone may be listed only because it hasn't
yet had both settings.

## Warnings
### What can't be undone
**START fixes the washout, the timeout, the zones, the borders and the blocks so far,** and a started
experiment can't be removed. It can get `OK` though an earlier line was rejected, even with the right
numbers. So if an unstarted plan was left over, a corrected EXPERIMENT or SCHEDULE gets `conflict`,
and START then has the old washout or schedule label every trip.
- Begin a plan's script with `DISCARD x`. Its `ERR unknown_experiment` just means that nothing was
  left over. After `ERR started`, a different plan needs another name.
- Check the replies to all of the plan's lines before you send any START, with or without numbers.
- Send lines in the order that they're needed. One that came too early, such as a plain START before
  the schedules, may take effect when it's sent again.

**After START, an EXTEND's blocks stay, and so does any gap before them.** If a rejected EXTEND is
followed by a good one for the same zone, the gap between can't be filled. One with a mistyped year
takes up the zone's schedule until that year.
- Read the reply to a zone's EXTEND before you send its next, and go on only after `OK`. That goes
  for `ERR down` too. Different zones' lines can be sent together.
- Check an EXTEND's dates and settings before you send it. The server doesn't limit how far it reaches.
- Extend every zone before you send requests for the new time, since a recorded request can bar a
  block for good (see "Running longer").

**A trip's first request, pickup and ending stand,** and a corrected one gets `conflict`. A REQUEST
with a misspelled zone gets `OK`, and its trip is `unscheduled` for good.
- Check a feed's zone names against the plan's before you send it. `North` isn't `north`.
- Send a few requests first, and watch the replies, or STATUS, for `unscheduled`.

**A CLOCK that goes too far makes punctual events late.** REWIND takes back the clock, but not the
counts in `late_events`. So take its time from the feeds, and don't type it.

### After `ERR down`
A line that the server can't carry out gets `ERR down`, after the replies to all earlier lines, and
then the connection is closed. That line and those after it may have been saved. What to do depends
on whether the explanation has one of these words:

- **`memory`.** Restart the server with a larger `STET_MEMORY`, or on a larger machine, and go on
  from that line. Nothing that got `OK` is lost. A retry may work once large queries have ended, or
  you've discarded an unstarted plan, but don't keep retrying: a started experiment never frees its
  memory. Put new experiments on another server if this one has no more to give. Always allow at
  least 48M. The server starts with less, and logs a warning, but in a full 32M there was sometimes
  no room even for this reply.
- **`damaged`.** A file of trips has gone bad on the disk, and neither a retry nor a restart helps.
  Lines that don't read the bad part work for a while, but then all new events fail. Stop the feeds
  and the server. Put back a copy of the data folder from before the damage, or else start with an
  empty one, and send again all that it lacks. So keep your feeds, and copy the folder now and then
  while the server is stopped.
- **Neither.** Reconnect, and go on from that line. If it keeps failing, the server's log says why,
  as for a full disk. The server looks for damage for at most 10 s, so with very many trips it may
  be only the log that says `damaged`.

## Limits
An experiment may have 10,000 zones and 1,000,000 blocks, a zone may touch 100 others, and a line
may be 1 MiB, which is about 43,000 blocks. EXTEND can give a zone more.

Trips are kept on disk. Plans and blocks' totals stay in memory, at 100 to 200 MB for a million
blocks. A connection needs room too: with `STET_MEMORY=256M` there may be 32, and the next gets
`ERR busy`.

On four cores, the server took about 45,000 events a second. COMPARE over a million blocks takes
under a second, or about five if they all ended less than a timeout ago. A START with numbers takes
about 20 ms for the most borders that a plan can have, which is 500,000.

ESTIMATE takes up to about three seconds longer than COMPARE, and up to 35 MB more memory, when each
of a million blocks is a period of its own. Feeds go on meanwhile. One experiment's ESTIMATEs are
answered one at a time.

Feeds wait while an EXTEND checks the requests in and beside its zone. It skips each stretch of time
in which the schedules show that no label would change, so with 100 neighbors and 9,000,000 requests
it took 10 ms. So that it can find them, a request takes about a third longer to record if its zone's
schedule, or a neighbor's, had run out.

**EXTEND's measured worst case is about 5 s.** For that, a zone beside the extended one had 500,000
requests in the new blocks' time, and 100 neighbors with a million blocks among them. There was no
washout, and a setting changed between every two requests, so none could be skipped. That's 10 s for
each million such requests, and each further zone like it would add as much. Lines that are sent
together take turns with other feeds, which wait for just one slow EXTEND at a time. One that took
many times this worst case could get `ERR down`.

An EXTEND also saves the zone's whole schedule again, which takes 0.1 to 0.3 s if that has a million
blocks. **To extend such a zone while queries run, allow `STET_MEMORY=512M`, and 0.4 GB of disk plus
25 MB for each EXTEND.** That's with a trip in every block, and six connections running COMPARE or
ESTIMATE without a pause. Other experiments and trips need their own room. With 320M or less, most
of the EXTENDs got `ERR down`, though 256M was enough with no trips. The data folder grew to 2.5 GB
after 100 EXTENDs, and 7.3 GB after 300. It shrank once they and the queries had stopped, and was
0.3 GB after a restart. So add many blocks with each line.

The first start on data from before EXTEND existed reads every trip before it listens, at about 6 s
for each million. It exits if it can't save, and the next start goes on from there. Older builds
can't open the data after that.
