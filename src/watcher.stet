// The event loop. It goes through the drop folder whenever something changes there.
import file_watch
import io
import system
import tasks
import unix
import ./folders { Arrival }
import ./intake { Intake }
import ./messages

// Time passing sends no event, and nor does a write from another machine to a network share.
const sweep_interval = 2s
const retry_delay = 30s

// A file that an earlier sweep left in the drop folder. It's had this `stat` from `since` on.
type Leftover { stat: io.Stat, since: MonotonicTime, next_try: MonotonicTime }

type Watcher {
  intake: Intake,
  settle: Duration,
  // By the file's name, and whether it's held.
  leftovers: Map<(Text, Bool), Leftover> = Map(),
  // The files that were written to and not yet closed. This covers other users' files too.
  unclosed: Set<Text> = Set(),
}

// Takes in files until the task is canceled. A file that's unfinished, and hasn't changed for as
// long as `settle`, counts as abandoned.
pub fn run(intake: Intake, settle: Duration) {
  drop = intake.folders.drop
  var watcher = Watcher { intake, settle }

  // The watch begins before the first sweep, so that no file can arrive unseen between the two.
  var watch = file_watch.watch_tree_filtered(drop, [], is_subfolder)
  Log.line("watching {drop.display()}")
  while not tasks.is_canceled() {
    watcher.sweep()
    changes = tasks.limit_waits(sweep_interval, () => watch.next_skipping(is_subfolder))
    for change in changes else [] { watcher.note(change) }
  }
}

fn is_subfolder(_path: [u8], is_folder: Bool) -> Bool { is_folder }

fn Watcher.note(edit self, change: unix.Change) {
  name = system.decode_file_name(change.name)
  match change.kind {
    :written => @unclosed.add(name)
    :closed_after_write | :moved_here | :moved_away | :removed => @unclosed.swap_remove(name)
    :events_lost => @unclosed.clear()
    :watch_ended => fail io.error(@intake.folders.drop, :missing)
    :created | :metadata_changed | :unreadable => {}
  }
}

fn Watcher.sweep(edit self) {
  earlier = replace(edit @leftovers, Map())
  for arrival in @intake.folders.arrivals() {
    if not tasks.yield_now() { return }
    now = Clock.monotonic()
    key = (arrival.name, arrival.is_held)
    var leftover = Leftover { stat: arrival.stat, since: now, next_try: now }
    if earlier.get(key) is some(known) and known.stat == arrival.stat { leftover = known }
    if now >= leftover.next_try {
      leftover.next_try = @try_file(arrival, leftover.since) else continue
    }

    @leftovers[key] = leftover
  }
}

// Returns when to try the file again if it doesn't change, or none if it has left the drop folder.
fn Watcher.try_file(self, arrival: Arrival, unchanged_since: MonotonicTime) -> MonotonicTime? {
  now = Clock.monotonic()
  abandoned_at = unchanged_since + @settle
  is_abandoned = now >= abandoned_at
  if @unclosed.has(arrival.name) and not is_abandoned { return now }

  // One file's trouble mustn't hold up the others, and a full disk may have room again later.
  outcome = @intake.take_in(arrival, is_abandoned) catch e {
    if not tasks.is_canceled() { messages.log_failure(arrival.name, e, retry_delay) }
    return now + retry_delay
  }

  messages.log_outcome(arrival.name, outcome, @settle)
  match outcome {
    :archived(_, _) | :rejected(_, _) => none
    :awaiting_trailer => abandoned_at
    :in_use => now
  }
}
