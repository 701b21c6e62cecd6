import ./blocks { Progress }
import ./comparison { Mean, Measure }
import ./counts { Counts }
import ./reports
import ./schedule { Block }
import ./values { Fare, TimeoutSeconds }

// The size that README.md allows.
type TripCount = Int where 1 <= it <= 3_000_000_000

// Adds up `count` copies of the share, by doubling.
fn repeated(share: Tally, count: Int) -> Tally {
  if count == 0 { return Tally {} }
  half = repeated(share, count / 2)
  doubled = half.replacing(Tally {}, half)
  if count % 2 == 0 { doubled } else { doubled.replacing(Tally {}, share) }
}

fn expect_exact_figures(count: TripCount, fare: Fare, seconds: TimeoutSeconds) {
  share = Tally { completed: 1, fares: fare, pickups: 1, wait_ms: 1_000 * seconds }
  progress = Progress {
    block: Block { start: Moment.epoch(), end: Moment.epoch() + 1h, arm: :on },
    counts: Counts { included: count },
    tally: repeated(share, count),
  }

  summary = reports.summary("north", progress)
  expect summary.total_fares == count * fare
  expect summary.total_wait_seconds == reports.Seconds(count * seconds)
  expect Measure.fare_per_request.value_in(progress) == Mean(fare)
  expect Measure.wait_seconds.value_in(progress) == Mean(seconds)
}

test "a block of any allowed size has exact totals and means" (
  count: TripCount,
  fare: Fare,
  seconds: TimeoutSeconds,
) {
  expect_exact_figures(count, fare, seconds)
}

test "so does the largest block, with the highest fares and the longest waits" {
  expect_exact_figures(3_000_000_000, 1_000_000_000, 2_592_000)
}
