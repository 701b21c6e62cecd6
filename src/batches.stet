// Saves commands that arrived together as one change, so that a stream doesn't wait for the disk
// after every line. `next_in_batch` decides where a batch ends. If its lines turn out to be slow,
// or one of them fails, just the first few are saved, and the rest are left for the next batch.
import server/rules
import ./commands
import ./outages { Down }
import ./protocol { Command, max_line_size }
import ./state { database }
import ./values { Name }

const max_size = 1_000          // Other writers wait while a batch runs.
const max_size_for_extend = 20  // Each copies a schedule, which may have a million blocks.
const max_change_time = 500ms

data Line { experiment: Name, command: Command }

// Carries out the command, and maybe the first few of the lines that are waiting after it. Returns
// a reply for each, once it's safely on disk.
pub fn run(take experiment: Name, take command: Command, waiting: [u8]) -> List<Text> {
  var batch: List<Line> = [Line { experiment, command }], rest = waiting
  while next_in_batch(batch, rest) is some((next, size)) {
    batch.push(next)
    rest = rest[size..]
  }

  save_before_failure(batch)
}

// Returns the next line and its size in bytes, or none if the batch ends here.
fn next_in_batch(batch: [Line], waiting: [u8]) -> (Line, Size)? {
  if batch.size >= max_size { return none }

  // A line that isn't a whole command is left for the caller, so that the replies stay in order.
  end = try waiting.first_items(max_line_size).find('\n')
  message = protocol.parse(waiting[..end]) catch _ { return none }
  :command(experiment, command) = take message else return none

  can_join = match command {
    // These go through a whole plan, so many of them might be too much for one change.
    :discard | :start(some(_)) => false
    // A change saves the whole of each schedule that it extends, so it only extends one plan's.
    :extend(_, _) => experiment == batch[0].experiment and batch.size < max_size_for_extend
    else => true
  }

  if can_join { (Line { experiment, command }, end + 1) } else { none }
}

// One command may fail a whole change. This then tries fewer, so that those before it get their
// replies, and it's the one that gets `ERR down`.
fn save_before_failure(batch: [Line]) -> List<Text> {
  var size = batch.size
  loop {
    return outages.contain(() => save_within_time(batch[..size])) catch Down(down) {
      if size == 1 or not down.fewer_may_work { fail down }
      size /= 2
      continue
    }
  }
}

// Runs the commands as one change. It stops when its time is up, so that other writers get a turn.
fn save_within_time(batch: [Line]) -> List<Text> {
  database.change(rules.no_caller(), (state, _) => {
    began = Clock.monotonic()
    var replies = List<Text>()
    for line in batch {
      replies.push(commands.reply(edit state, line.experiment, line.command))
      if Clock.monotonic() - began > max_change_time { break }
    }

    replies
  })
}
