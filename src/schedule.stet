// One zone's schedule: when the pricing rule is on there, and when it's off.
import server/store

pub type Arm = on | off

// A block includes its start, but not its end.
pub data Block { start: Moment, end: Moment, arm: Arm } where start < end

// The blocks are in order and don't overlap, but there may be gaps between them.
pub type Schedule {
  pub readonly blocks: List<Block>,
  added_count: Size = 0,  // This many of the last blocks came from EXTENDs.
}
  where added_count <= blocks.size
    and every i in 1..blocks.size { blocks[i - 1].end <= blocks[i].start }

pub Schedule is store.Row

// Returns none if the blocks overlap or are out of order.
pub fn Schedule.of_blocks(take blocks: List<Block>) -> Schedule? {
  for i in 1..blocks.size {
    if blocks[i - 1].end > blocks[i].start { return none }
  }

  Schedule { blocks }
}

// The blocks of the zone's SCHEDULE line.
pub fn Schedule.original(self) -> [Block] { @blocks[..@blocks.size - @added_count] }

pub fn Schedule.as_original(self) -> Schedule { Schedule { blocks: @blocks } }

pub fn Schedule.is_over_at(self, moment: Moment) -> Bool {
  not (@blocks.last() is some(last) and moment < last.end)
}

// Returns the end of the last block, if `more` starts before that.
pub fn Schedule.overlap_end(self, more: Schedule) -> Moment? {
  claim (result is none) == every block in @blocks {
    every added in more.blocks { block.end <= added.start }
  }

  (last, next) = (try @blocks.last(), try more.blocks.first())
  if next.start < last.end { last.end } else { none }
}

pub fn Schedule.followed_by(self, more: Schedule) -> Schedule {
  require @overlap_end(more) is none
  claim result.blocks == @blocks + more.blocks and result.original() == @original()

  Schedule { blocks: @blocks + more.blocks, added_count: @added_count + more.blocks.size }
}

pub fn Schedule.begins_with(self, other: Schedule) -> Bool {
  @blocks.first_items(other.blocks.size) == other.blocks
}

// Whether it has all of the other's blocks, with no more between them.
pub fn Schedule.has_in_a_row(self, other: Schedule) -> Bool {
  claim result == any at in 0..=@blocks.size - other.blocks.size {
    @blocks[at..at + other.blocks.size] == other.blocks
  }

  first = other.blocks.first() else return true
  @blocks[@first_ending_after(first.start)..].first_items(other.blocks.size) == other.blocks
}

// The setting in the zone at a moment. Outside the blocks, the rule is off.
pub spec fn Schedule.setting_at(self, moment: Moment) -> Arm {
  if any block in @blocks { block.arm is :on and block.start <= moment < block.end } {
    :on
  } else {
    :off
  }
}

// Whether the zone had this setting at every moment from `first` through `last`.
pub spec fn Schedule.always_had(self, arm: Arm, first: Moment, last: Moment) -> Bool {
  every moment: Moment {
    if first <= moment <= last { @setting_at(moment) == arm }
  }
}

// Returns the position of the first block that ends after this moment.
pub fn Schedule.first_ending_after(self, moment: Moment) -> Size {
  @blocks.partition_point(block => block.end <= moment)
}

pub fn Schedule.begun_before(self, moment: Moment) -> [Block] {
  @blocks[..@blocks.partition_point(block => block.start < moment)]
}

pub fn Schedule.block_at(self, moment: Moment) -> Block? {
  claim if result is some(found) { @blocks.has(found) and found.start <= moment < found.end }
  claim every block in @blocks {
    if block.start <= moment < block.end { result == block }
  }

  block = try @blocks.get(@first_ending_after(moment))
  if block.start <= moment { block } else { none }
}

pub fn Schedule.stays(self, arm: Arm, first: Moment, last: Moment) -> Bool {
  require first <= last
  claim result == @always_had(arm, first, last)

  match arm {
    :on => @stays_on(first, last)
    :off => @stays_off(first, last)
  }
}

fn Schedule.stays_on(self, first: Moment, last: Moment) -> Bool {
  require first <= last
  claim result == @always_had(:on, first, last)

  var reached = first
  for at in @first_ending_after(first)..@blocks.size {
    block = @blocks[at]
    if block.start > reached or block.arm is :off { return false }
    if block.end > last { return true }
    reached = block.end
  }

  false
}

fn Schedule.stays_off(self, first: Moment, last: Moment) -> Bool {
  require first <= last
  claim result == @always_had(:off, first, last)

  for at in @first_ending_after(first)..@blocks.size {
    block = @blocks[at]
    if block.start > last { break }
    if block.arm is :on { return false }
  }

  true
}
