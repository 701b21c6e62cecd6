import random
import ./schedule { Block }

fn tick(count: Int) -> Moment { Moment.epoch() + 1us * count }

fn random_schedule(edit rng: random.Rng) -> Frozen<Schedule> {
  var blocks = List<Block>(), end = 0
  for _ in 0..rng.below(10) {
    start = end + [0, 0, 0, 1, 3][rng.below(5)]
    end = start + 1 + rng.below(3)
    blocks.push(Block { start: tick(start), end: tick(end), arm: Arm.all[rng.below(2)] })
  }

  Frozen.of(Schedule.of_blocks(blocks) else panic("the times were rising"))
}

// It's proved that this never skips too far. If it stopped short, EXTEND would be slow.
test "a condition's last end is just after the last moment at which it held" (seed: u32) {
  var rng = random.new(seed)
  zone = random_schedule(edit rng)
  (washout, until) = (1us * rng.below(6), rng.below(70))
  all: List<Condition> = [:in_block(zone), :was_on(zone), :stayed(zone, :on), :stayed(zone, :off)]
  for condition in all {
    var expected: Moment? = none
    for at in -1..until {
      if condition.holds_at(washout, tick(at)) { expected = tick(at + 1) }
    }

    expect condition.last_end(washout, tick(until)) == expected
  }
}
