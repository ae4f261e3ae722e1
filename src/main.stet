// cavity-intake --drop FOLDER --archive FOLDER --rejects FOLDER --report FILE [--settle DURATION]
//   [--plans FOLDER --overbreak FILE] [--despike]
//
// Runs until it's signaled. It exits with 2 if the options are wrong, and with 1 if it can't
// start, or can't go on watching the drop folder.
import cli
import io
import sockets
import tasks
import ./folders { Folders }
import ./intake { Intake, Planning }
import ./plan_folder
import ./report
import ./watcher

// Only `take_in` moves a file or adds a line, so its claims hold for the whole program.
claim never uses Folders.move_out except [Intake.take_in]
claim never uses report.append except [Intake.take_in]

claim never uses files except [
  files.read,
  io.lock,
  io.make_folders,
  Folders.move_out,
  report.append,
  report.create_if_missing,
]

// Watches a folder for cavity scans, and reports each void's volume and bounding box.
data Options {
  drop: cli.File,        // where the logger writes its scans
  archive: cli.File,     // where a scan goes once it's reported
  rejects: cli.File,     // where a damaged file goes
  report: cli.File,      // the CSV file that gets a line for each scan
  settle: Settle = 1m,   // how long a file with no trailer may go unchanged before it's rejected
  plans: cli.File?,      // where the planned stopes are, as .obj files
  overbreak: cli.File?,  // the CSV file that gets a line for each scan that a plan fits
  despike: Bool,         // leave out stray readings from dust and glints
} where (plans is none) == (overbreak is none), "--plans and --overbreak go together"

Options is cli.Cli {
  drop as "--drop FOLDER"
  archive as "--archive FOLDER"
  rejects as "--rejects FOLDER"
  settle as "--settle DURATION"
  plans as "--plans FOLDER"
}

fn Options.planning(self) -> Planning? {
  Planning { plans: (try @plans).path(), overbreak: (try @overbreak).path() }
}

type Settle = Duration where it > 0s, "has to be above zero"

// How long the scan in hand has to finish after a signal. Cutting it off does no harm.
const grace = 10s

// Returns what's wrong with where the options put things, if anything.
fn layout_mistake(intake: Intake) -> LogLine? {
  Folders { drop, archive, rejects } = intake.folders

  // The intake would take its own output for new scans.
  if io.is_within(archive, drop) { return "--archive can't be in the drop folder" }
  if io.is_within(rejects, drop) { return "--rejects can't be in the drop folder" }
  if io.is_within(intake.report, drop) { return "--report can't be in the drop folder" }
  if is_same_place(archive, rejects) { return "--archive and --rejects can't be the same folder" }

  Planning { plans, overbreak } = try intake.planning
  if io.is_within(plans, drop) { return "--plans can't be in the drop folder" }
  if io.is_within(overbreak, drop) { return "--overbreak can't be in the drop folder" }
  if is_same_place(overbreak, intake.report) or io.is_same_file(overbreak, intake.report) {
    return "--overbreak and --report can't be the same file"
  }

  // A line would change the plan. These also fail if the folder is missing.
  if plan_folder.holds(plans, overbreak) { return "--overbreak can't be one of the plans" }
  if plan_folder.holds(plans, intake.report) { return "--report can't be one of the plans" }
  none
}

// Neither has to exist yet.
fn is_same_place(first: Path, second: Path) -> Bool {
  io.is_within(first, second) and io.is_within(second, first)
}

fn refuse(mistake: LogLine) -> u8 { cli.report(cli.invalid("cavity-intake", mistake)) }

fn is_same_disk(first: Path, second: Path) -> Bool {
  io.open(first).stat().device == io.open(second).stat().device
}

fn serve(intake: Intake, settle: Duration) -> u8 {
  Folders { drop, archive, rejects } = intake.folders
  if layout_mistake(intake) is some(mistake) { return refuse(mistake) }

  // The system releases the lock however this process ends, so it's never left stale.
  _lock = io.lock("{drop}/", 0s) catch io.Error { reason: :busy, .. } {
    return io.report(1, "cavity-intake: another intake is watching {drop.display()}")
  }

  // Trouble is better found now than when the first scan arrives, with nobody watching.
  for folder in [archive, rejects] {
    io.make_folders(folder)
    if not is_same_disk(drop, folder) {
      return io.report(1, "cavity-intake: {folder.display()} isn't on the drop folder's disk")
    }
  }

  report.create_if_missing(intake.report, :volumes)
  if intake.planning is some(planning) { report.create_if_missing(planning.overbreak, :overbreak) }

  // A link that led nowhere at the first look may lead to something that has just been made.
  if layout_mistake(intake) is some(mistake) { return refuse(mistake) }

  watcher.run(intake, settle)
  0
}

fn main() -> u8 {
  options = cli.read<Options>("cavity-intake") catch e { return cli.report(e) }
  intake = Intake {
    folders: Folders {
      drop: options.drop.path(),
      archive: options.archive.path(),
      rejects: options.rejects.path(),
    },
    report: options.report.path(),
    planning: options.planning(),
    should_despike: options.despike,
  }

  (exit_code, received) = sockets.until_signal([:int, :term, :hup], grace, () => {
    serve(intake, options.settle) catch e {
      // A signal makes file calls fail, which isn't worth reporting.
      if tasks.is_canceled() { 0 } else { io.report(1, "cavity-intake: {e}") }
    }
  })

  if received is some(signal) { Signals.exit_with_signal(signal) }
  exit_code
}
