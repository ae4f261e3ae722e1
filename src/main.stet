// cavity-intake --drop FOLDER --archive FOLDER --rejects FOLDER --report FILE [--settle DURATION]
//
// Runs until it's signaled. It exits with 2 if the options are wrong, and with 1 if it can't watch
// the drop folder.
import cli
import io
import sockets
import tasks
import ./folders { Folders }
import ./intake { Intake }
import ./watcher

// Watches a folder for cavity scans, and reports each void's volume and bounding box.
data Options {
  drop: cli.File,       // where the logger writes its scans
  archive: cli.File,    // where a scan goes once it's reported
  rejects: cli.File,    // where a damaged file goes
  report: cli.File,     // the CSV file that gets a line for each scan
  settle: Settle = 1m,  // how long a file with no trailer may go unchanged before it's rejected
}

Options is cli.Cli {
  drop as "--drop FOLDER"
  archive as "--archive FOLDER"
  rejects as "--rejects FOLDER"
  settle as "--settle DURATION"
}

type Settle = Duration where it > 0s, "has to be above zero"

// How long the scan in hand has to finish after a signal. Cutting it off does no harm.
const grace = 10s

fn serve(intake: Intake, settle: Duration) -> u8 {
  Folders { drop, archive, rejects } = intake.folders

  // The system releases the lock however this process ends, so it's never left stale.
  _lock = io.lock("{drop}/", 0s) catch io.Error { reason: :busy, .. } {
    return io.report(1, "cavity-intake: another intake is watching {drop.display()}")
  }

  io.make_folders(archive)
  io.make_folders(rejects)
  watcher.run(intake, settle)
  0
}

fn main() -> u8 {
  options = cli.read<Options>("cavity-intake") catch e { return cli.report(e) }
  intake = Intake {
    folders: Folders {
      drop: options.drop.path(),
      archive: options.archive.path(),
      rejects: options.rejects.path(),
    },
    report: options.report.path(),
  }

  (exit_code, received) = sockets.until_signal([:int, :term, :hup], grace, () => {
    serve(intake, options.settle) catch e {
      // A signal makes file calls fail, which isn't worth reporting.
      if tasks.is_canceled() { 0 } else { io.report(1, "cavity-intake: {e}") }
    }
  })

  if received is some(signal) { Signals.exit_with_signal(signal) }
  exit_code
}
