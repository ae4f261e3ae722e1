// Holds the intake between two of its file operations, so that a scene can act at that moment.
import sim
import server/scenarios { wait }

pub fn wait_a_second() { wait(1s) }

// Runs `scene`, and holds the intake just before the file operation with this number, counted from
// now, while `act` runs. Returns what that gives, or none if the scene ends before that operation.
pub fn at_operation<R>(
  number: Int,
  scene: concurrent fn() = wait_a_second,
  longest_hold: Duration = 1m,
  act: concurrent fn() -> R,
) -> R? {
  sim.pause_at_file_operation(number, longest_hold, scene, _ => act()).1
}

// Runs the test once for each of the scene's file operations. There have to be fewer than `limit`.
pub fn at_each_operation<R>(
  limit: Int,
  scene: concurrent fn() = wait_a_second,
  longest_hold: Duration = 1m,
  act: concurrent fn() -> R,
) -> R? {
  number = each(1..=limit)
  answer = at_operation(number, scene, longest_hold, act)
  if number == limit { expect answer is none }  // So no operation was left out.
  answer
}

// The file operation that takes a scan from its name. A test in races.tests keeps it true.
pub const first_rename = 50
