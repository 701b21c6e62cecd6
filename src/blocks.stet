// What's known about the trips of each block, and whether the block is finished.
import server/store
import ./counts { Counts }
import ./schedule { Block }
import ./tallies { Tally, share_of }
import ./totals { Figure, part }
import ./trips { Trip, has_reached }
import ./values { Name }

pub type BlockKey = (Name, Name, Moment)  // The experiment, the zone and the block's start.

pub data Progress {
  block: Block,
  last_ending: Moment? = none,  // The latest that one of its trips ended in time.
  counts: Counts = Counts {},
  tally: Tally = Tally {},
  late_events: Size = 0,
}

// The number of included trips that timed out, if the block is finished.
pub fn Progress.timed_out(self) -> Size { @counts.included - @tally.completed - @tally.cancelled }

// A block's key, and then a trip's deadline and name.
type DeadlineKey = (Name, Name, Moment, Moment, Name)

data Unended {}

pub type Blocks {
  // A block has no row until its first request.
  pub readonly progress: store.Table<BlockKey, Progress> = store.Table(),
  // The trips that haven't ended in time, which are open or have timed out. Nothing limits how many
  // there are, so they're on disk.
  unended: store.Table<DeadlineKey, Unended, store.OnDisk> = store.Table(),
}

pub Blocks is store.Tables

pub fn Blocks.new() -> Blocks { Blocks {} }

pub fn Blocks.progress_of(self, name: Name, zone: Name, block: Block) -> Progress {
  @progress.get((name, zone, block.start)) else Progress { block }
}

// Accounts for an event that changed the trip `id` from `before` to `after`.
pub fn Blocks.update(edit self, name: Name, id: Name, before: Trip, after: Trip, is_late: Bool) {
  proved require before.request is none or before.request == after.request

  // Each total changes by just as much as this trip's part of it.
  claim every key: BlockKey, figure: Figure {
    figure.in_block(@progress.row(key)) - figure.in_block((old self).progress.row(key))
      == part((name, id), after, :block(key), figure)
        - part((name, id), before, :block(key), figure)
  }

  request = after.request else return
  block = request.label.block() else return

  var progress = @progress_of(name, request.zone, block)
  if before.request is none { progress.counts = progress.counts.plus(request.label) }
  if is_late { progress.late_events += 1 }
  progress.tally = progress.tally.replacing(share_of(before), share_of(after))

  deadline_key: DeadlineKey = (name, request.zone, block.start, request.deadline, id)
  if after.ending_in_time() is some(ending) {
    if not has_reached(progress.last_ending, ending.at) { progress.last_ending = ending.at }
    @unended.remove(deadline_key)
  } else if before.request is none {
    @unended.insert(deadline_key, Unended {})
  }

  @progress.put((name, request.zone, block.start), progress)
}

// A block waits for the clock to reach its trips' endings too, since until then a pickup that came
// before one of them may still be on its way.
pub fn Blocks.is_finished(
  self,
  name: Name,
  zone: Name,
  progress: Progress,
  clock: Moment?,
) -> Bool {
  claim result
    == (clock is some(reached)
      and progress.block.end <= reached
      and not (progress.last_ending is some(ending) and ending > reached)
      and every deadline: Moment, id: Name {
        if @is_unended((name, zone, progress.block.start), deadline, id) { deadline <= reached }
      })

  now = clock else return false
  if now < progress.block.end { return false }
  if progress.last_ending is some(last) and now < last { return false }

  // A trip is still open if its deadline is after the clock.
  not (@last_deadline((name, zone, progress.block.start)) is some(last) and now < last)
}

// The latest deadline among the block's trips that haven't ended in time.
fn Blocks.last_deadline(self, key: BlockKey) -> Moment? {
  claim if result is some(last) {
    any id: Name { @is_unended(key, last, id) }
  }

  claim every deadline: Moment, id: Name {
    if @is_unended(key, deadline, id) { result is some(last) and deadline <= last }
  }

  for row in @unended.all().under(key).reversed() { return row.key().3 }
  none
}

pub spec fn Blocks.is_unended(self, key: BlockKey, deadline: Moment, id: Name) -> Bool {
  @unended.row((key.0, key.1, key.2, deadline, id)) is not none
}

pub fn Blocks.read_disk_rows(self) {
  for _ in @unended.all() {}
}

// ## For the store's rules

// Whether this trip keeps its block from finishing until the trip is over.
pub fn Blocks.waits_for(self, name: Name, id: Name, trip: Trip) -> Bool {
  request = trip.request else return true
  block = request.label.block() else return true
  if trip.ending_in_time() is some(ending) {
    has_reached(@progress_of(name, request.zone, block).last_ending, ending.at)
  } else {
    @unended.has((name, request.zone, block.start, request.deadline, id))
  }
}

// Whether the blocks still wait for all that they did in `before`, apart from trips that have
// ended.
pub fn Blocks.keeps_waiting(self, before: Blocks, has_ended: fn(Name, Name) -> Bool) -> Bool {
  @unended.all_changes(before.unended, (key, _, row) => row is not none or has_ended(key.0, key.4))
    and @progress.all_changes(before.progress, (_, earlier, later) => {
      has_reached(later?.last_ending, earlier?.last_ending else return true)
    })
}
