// Takes in one file: reports and archives it, rejects it, or leaves it for later.
import io
import ./folders { Arrival, Folders }
import ./report
import ./scan { Defect }
import ./void

pub data Intake { folders: Folders, report: Path }

pub type Outcome =
  | archived(new_name: Text, volume: F64)
  | rejected(new_name: Text, Defect)
  | in_use  // It's open for writing, or has changed since it was listed.
  | awaiting_trailer

// A file with no trailer may only be unfinished, so it isn't rejected until `is_abandoned`.
// After a failure or a crash, it's safe to call this again.
pub fn Intake.take_in(self, arrival: Arrival, is_abandoned: Bool) -> Outcome {
  // A file is archived only once its line has been saved.
  claim before Folders.move_out(_, moved, destination) {
    if destination is :archive {
      any report.line_for(name, _, _) returned line {
        name == moved.name and report.append(line: line) returned _
      }
    }
  }

  // Only a file whose trailer agrees gets a line, and a file that's rejected gets none.
  claim before report.line_for(_, contents, _) {
    any scan.decode(bytes) returned decoded {
      bytes == contents and scan.trailer_agrees(contents, decoded)
    }
  }

  claim before report.append(_, line) { report.line_for returned line }
  claim if succeeds and result is :rejected(_, _) { report.append never called }

  // A file that decodes is never rejected, and no other is archived.
  claim before Folders.move_out(_, _, destination) {
    (destination is :archive) == (scan.decode returned _)
  }

  path = @folders.path_of(arrival)
  if not folders.is_at_rest(path, arrival.stat) { return :in_use }
  if arrival.stat.size > scan.max_file_size { return @reject(arrival, :too_large) }

  contents = io.read(path, scan.max_file_size)
  decoded = scan.decode(contents) catch defect {
    if defect is :no_trailer and not is_abandoned { return :awaiting_trailer }
    return @reject(arrival, defect)
  }

  measured = void.measure(decoded)
  report.append(@report, report.line_for(arrival.name, contents, measured))
  new_name = @folders.move_out(arrival, :archive) else return :in_use
  :archived(new_name, measured.volume)
}

fn Intake.reject(self, arrival: Arrival, defect: Defect) -> Outcome {
  new_name = @folders.move_out(arrival, :rejects) else return :in_use
  :rejected(new_name, defect)
}
