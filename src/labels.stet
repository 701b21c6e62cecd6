// Decides a request's block, and whether it's included. Nothing here can see a trip, so nothing
// that happens to one can affect its label.
import ./schedule { Block, Schedule }

// Why a request in a block is excluded. If both apply, it's `recent_switch`.
pub type Taint =
  | recent_switch  // Its own zone had the other setting during the washout.
  | neighbor       // A zone that touches it did.

pub type Label = included(Block) | tainted(Block, Taint) | unscheduled

pub fn Label.block(self) -> Block? {
  match self {
    :included(block) | :tainted(block, _) => block
    :unscheduled => none
  }
}

pub fn label(
  zone: Schedule,
  neighbors: [Frozen<Schedule>],
  washout: Duration,
  at: Moment,
) -> Label {
  require washout >= 0s

  // **Blocks.** A request belongs to the block of its zone that it was made in, if there is one.
  claim every block in zone.blocks { (result.block() == block) == (block.start <= at < block.end) }
  claim if result.block() is some(block) { zone.blocks.has(block) }

  // **Reasons.** It's excluded exactly when there's a reason, and is given the first that applies.
  claim if result.block() is some(block) {
    if not zone.always_had(block.arm, at - washout, at) {
      result is :tainted(_, :recent_switch)
    } else if any other in neighbors { not other.always_had(block.arm, at - washout, at) } {
      result is :tainted(_, :neighbor)
    } else {
      result is :included(_)
    }
  }

  // **Harm.** An included rider is counted under the setting that they were really offered, and
  // one who is counted as `off` had no `on` block nearby within the washout.
  claim if result is :included(block) { zone.setting_at(at) == block.arm }
  claim if result is :included(block) and block.arm is :off {
    is_clear_of_rule(zone, at - washout, at)
      and every other in neighbors { is_clear_of_rule(other, at - washout, at) }
  }

  block = zone.block_at(at) else return :unscheduled
  since = at - washout
  if not zone.stays(block.arm, since, at) { return :tainted(block, :recent_switch) }
  if not neighbors.all(other => other.stays(block.arm, since, at)) {
    return :tainted(block, :neighbor)
  }

  proof off_means_clear(zone, since, at)

  :included(block)
}

spec fn is_clear_of_rule(zone: Schedule, first: Moment, last: Moment) -> Bool {
  every block in zone.blocks {
    block.arm is :off or block.end <= first or block.start > last
  }
}

proof fn off_means_clear(zone: Schedule, first: Moment, last: Moment) {
  require first <= last
  claim if zone.always_had(:off, first, last) { is_clear_of_rule(zone, first, last) }

  // An `on` block that overlaps the span is on at the first moment that they share.
  prove every block in zone.blocks {
    if block.arm is :on and block.end > first { zone.setting_at(max(block.start, first)) is :on }
  }
}
