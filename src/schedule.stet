// One zone's schedule: when the pricing rule is on there, and when it's off.
import server/store

pub type Arm = on | off

// A block includes its start, but not its end.
pub data Block { start: Moment, end: Moment, arm: Arm } where start < end

// The blocks are in order and don't overlap, but there may be gaps between them.
pub type Schedule { pub readonly blocks: List<Block> }
  where every i in 1..blocks.size { blocks[i - 1].end <= blocks[i].start }

pub Schedule is store.Row

// Returns none if the blocks overlap or are out of order.
pub fn Schedule.of_blocks(take blocks: List<Block>) -> Schedule? {
  for i in 1..blocks.size {
    if blocks[i - 1].end > blocks[i].start { return none }
  }

  Schedule { blocks }
}
