// Lists the summaries of the finished blocks. It goes through the schedules, so that a block with
// no requests is summarized too.
import time { Timestamp }
import ./protocol { BlockId }
import ./reports { Excluded, Summary }
import ./schedule { Block, Schedule }
import ./state { State }
import ./totals { Scope, Trips, total }
import ./trips { has_reached }
import ./validity { is_due, is_scheduled, is_valid }
import ./values { Name }

// Which blocks are wanted: an experiment's that are finished by its clock, and come after `after`.
pub data Listing { name: Name, clock: Moment?, after: BlockId? }

pub data Item { zone: Name, block: Block, summary: Summary }

pub fn list(state: State, listing: Listing, limit: Size) -> List<Item> {
  require limit > 0
  claim result.size <= limit

  // Only blocks that are due are listed, with the right summaries. They're in order, so none comes
  // twice.
  claim if is_valid(state) {
    every item in result { listing.allows(state, item) }
  }

  claim is_in_order(result)

  // None that's due is left out, unless the list is full before it.
  claim if is_valid(state) {
    every zone: Name, block: Block {
      if listing.wants(state, zone, block) { covers(result, limit, zone, block) }
    }
  }

  name = listing.name
  var rows = state.schedules.all().under(name)
  if listing.after is some(last) { rows = rows.from((name, last.zone)) }

  var items = List<Item>()
  for row in take rows {
    invariant items.size < limit and is_in_order(items)

    invariant every item in items {
      every zone: Name {
        if _rest.rows_left().has((name, zone)) { item.zone < zone }
      }
    }

    invariant if is_valid(state) {
      every zone: Name, block: Block {
        if listing.wants(state, zone, block) {
          has_item(items, zone, block) or _rest.rows_left().has((name, zone))
        }
      }
    }

    items.append(list_zone(state, listing, row.key().1, row.value(), limit - items.size))
    if items.size == limit { break }
  }

  items
}

fn list_zone(
  state: State,
  listing: Listing,
  zone: Name,
  schedule: Schedule,
  limit: Size,
) -> List<Item> {
  proved require limit > 0 and state.schedules.row((listing.name, zone))?.blocks == schedule.blocks
  claim result.size <= limit and is_in_order(result)
  claim every item in result { item.zone == zone }
  claim if is_valid(state) {
    every item in result { listing.allows(state, item) }
  }

  claim if is_valid(state) {
    every block: Block {
      if listing.wants(state, zone, block) { covers(result, limit, zone, block) }
    }
  }

  var items = List<Item>()
  for at, block in schedule.blocks {
    invariant items.size < limit and is_in_order(items)
    invariant every item in items { item.zone == zone and schedule.blocks[..at].has(item.block) }

    invariant if is_valid(state) {
      every done in schedule.blocks[..at] {
        if listing.wants(state, zone, done) { has_item(items, zone, done) }
      }
    }

    if listing.after is some(last) and (zone, block.start) <= (last.zone, last.start) { continue }
    if not has_reached(listing.clock, block.end) { break }

    summary = summarize(state, listing.name, zone, block, listing.clock) else continue
    items.push(Item { zone, block, summary })
    if items.size == limit { break }
  }

  items
}

fn summarize(state: State, name: Name, zone: Name, block: Block, clock: Moment?) -> Summary? {
  proved require is_scheduled(state, name, zone, block)
  claim if is_valid(state) {
    (result is not none) == is_due(state.trips, name, zone, block, clock)
  }

  claim if is_valid(state) and result is some(summary) {
    summarizes(summary, state.trips, name, zone, block)
  }

  progress = state.blocks.progress_of(name, zone, block)
  if state.is_finished(name, zone, progress, clock) {
    reports.summary(zone, progress)
  } else {
    none
  }
}

// ## For claims

pub spec fn Listing.wants(self, state: State, zone: Name, block: Block) -> Bool {
  is_scheduled(state, @name, zone, block)
    and is_due(state.trips, @name, zone, block, @clock)
    and if @after is some(last) { is_before(last.zone, last.start, zone, block) }
}

pub spec fn Listing.allows(self, state: State, item: Item) -> Bool {
  opaque
  @wants(state, item.zone, item.block)
    and summarizes(item.summary, state.trips, @name, item.zone, item.block)
}

spec fn is_before(zone: Name, start: Moment, later_zone: Name, later: Block) -> Bool {
  zone < later_zone or (zone == later_zone and start < later.start)
}

spec fn is_in_order(items: [Item]) -> Bool {
  every at in 1..items.size {
    is_before(items[at - 1].zone, items[at - 1].block.start, items[at].zone, items[at].block)
  }
}

spec fn has_item(items: [Item], zone: Name, block: Block) -> Bool {
  any item in items { item.zone == zone and item.block == block }
}

spec fn covers(items: [Item], limit: Int, zone: Name, block: Block) -> Bool {
  has_item(items, zone, block)
    or (items.size == limit
      and items.last() is some(last)
      and is_before(last.zone, last.block.start, zone, block))
}

// This leaves out `late_events`, which depends on the order that the lines came in.
spec fn summarizes(summary: Summary, trips: Trips, name: Name, zone: Name, block: Block) -> Bool {
  opaque
  scope = Scope.block((name, zone, block.start))
  summary.zone == zone
    and summary.start == Timestamp.of(block.start)
    and summary.end == Timestamp.of(block.end)
    and summary.arm == block.arm
    and summary.requests == total(trips, scope, :requests)
    and summary.included == total(trips, scope, :included)
    and counts_exclusions(summary.excluded, trips, scope)
    and summary.completed == total(trips, scope, :completed)
    and summary.cancelled == total(trips, scope, :cancelled)
    and summary.timed_out == total(trips, scope, :not_ended_in_time)
    and summary.total_fares == total(trips, scope, :fares)
    and summary.pickups == total(trips, scope, :pickups)
    and summary.total_wait_seconds.units == total(trips, scope, :wait_ms)
}

pub spec fn counts_exclusions(excluded: Excluded, trips: Trips, scope: Scope) -> Bool {
  excluded.recent_switch == total(trips, scope, :recent_switch)
    and excluded.neighbor == total(trips, scope, :neighbor)
    and excluded.unscheduled == total(trips, scope, :unscheduled)
}
