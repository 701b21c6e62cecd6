import ./schedule { Arm }

fn minute(number: Int) -> Moment { Moment.from_seconds(60 * number) }

// Each character is ten minutes: a block that's on (1), one that's off (0), or a gap.
fn schedule_of(pattern: Str) -> Schedule {
  var blocks = List<Block>()
  for at, character in pattern.bytes {
    if character == '-' { continue }
    arm: Arm = if character == '1' { :on } else { :off }
    blocks.push(Block { start: minute(10 * at), end: minute(10 * at + 10), arm })
  }

  Schedule.of_blocks(blocks) else panic("the blocks are in order")
}

fn describe(zone: Str, neighbors: [Str], washout: Duration, at: Moment) -> Text {
  around = neighbors.map(pattern => Frozen.of(schedule_of(pattern)))
  match label(schedule_of(zone), around, washout, at) {
    :included(block) => block.arm.name
    :tainted(_, taint) => taint.name
    :unscheduled => "unscheduled"
  }
}

test "a block includes its start, but not its end" {
  expect describe("10", [], 0s, minute(0) - 1us) == "unscheduled"
  expect describe("10", [], 0s, minute(0)) == "on"
  expect describe("10", [], 0s, minute(10) - 1us) == "on"
  expect describe("10", [], 0s, minute(10)) == "off"
  expect describe("10", [], 0s, minute(20)) == "unscheduled"
  expect describe("1-0", [], 0s, minute(15)) == "unscheduled"
  expect describe("", [], 0s, minute(15)) == "unscheduled"
}

test "a switch taints requests until exactly a washout has passed" {
  expect describe("10", [], 3m, minute(10)) == "recent_switch"
  expect describe("10", [], 3m, minute(13) - 1us) == "recent_switch"
  expect describe("10", [], 3m, minute(13)) == "off"
}

test "a new block with the same setting isn't a switch, but doesn't end a washout" {
  expect describe("11", [], 3m, minute(10)) == "on"
  expect describe("011", [], 15m, minute(24)) == "recent_switch"
  expect describe("011", [], 15m, minute(25)) == "on"
}

test "the rule is off outside the schedule" {
  expect describe("1", [], 3m, minute(0)) == "recent_switch"
  expect describe("0", [], 3m, minute(0)) == "off"
  expect describe("1-1", [], 3m, minute(21)) == "recent_switch"
  expect describe("1-0", [], 11m, minute(20)) == "recent_switch"
  expect describe("11", ["1-"], 3m, minute(15)) == "neighbor"
  expect describe("00", ["0-"], 3m, minute(15)) == "off"
}

test "a neighbor taints requests while it has the other setting, and for a washout afterward" {
  expect describe("000", ["000", "010"], 3m, minute(10) - 1us) == "off"
  expect describe("000", ["000", "010"], 3m, minute(10)) == "neighbor"
  expect describe("000", ["000", "010"], 3m, minute(23) - 1us) == "neighbor"
  expect describe("000", ["000", "010"], 3m, minute(23)) == "off"
}

test "a zone's own switch is the reason when both apply" {
  expect describe("10", ["11"], 3m, minute(11)) == "recent_switch"
  expect describe("10", ["11"], 3m, minute(14)) == "neighbor"
}
