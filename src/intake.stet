// Takes in one file: reports and archives it, rejects it, or leaves it for later.
import io
import ./folders { Arrival, Destination, Folders }
import ./overbreak { Cavity, Fit }
import ./plan_folder
import ./report
import ./scan { Defect, Scan }
import ./strays
import ./void { Void, max_total }

pub data Intake {
  folders: Folders,
  report: Path,
  planning: Planning? = none,
  should_despike: Bool = false,
}

// The folder of plans, and the overbreak report.
pub data Planning { plans: Path, overbreak: Path }

pub type Comparison = not_asked | no_fit | fitted(Fit, has_new_line: Bool)

// What was learned of a scan that was archived, for the log.
pub data Findings {
  volume: F64,
  unseen_percent: F64,
  stray_count: Int?,  // It's none if strays weren't looked for.
  has_new_line: Bool,
  comparison: Comparison,
}

pub type Outcome =
  | archived(new_name: Text, Findings)
  | rejected(new_name: Text, Defect)
  | in_use  // It's open for writing, or has changed since it was listed.
  | awaiting_trailer

// A file with no trailer may only be unfinished, so it isn't rejected until `is_abandoned`.
// After a failure or a crash, it's safe to call this again.
pub fn Intake.take_in(self, arrival: Arrival, is_abandoned: Bool) -> Outcome {
  // A file is archived only once its line has been saved.
  claim before Folders.move_out(_, moved, destination, _) {
    if destination is :archive {
      any report.line_for(name, _, _) returned line {
        name == moved.name and report.append(@report, :volumes(line)) returned _
      }
    }
  }

  // If there are plans, it has been compared with them too, and any fit's line has been saved.
  claim before Folders.move_out(_, _, destination, _) {
    if destination is :archive and @planning is some(planning) {
      any Planning.best_fit(among, _, _) returned found {
        identical(among, planning)
          and (found is none or any report.overbreak_line_for(_, _, _, _) returned line {
            report.append(planning.overbreak, :overbreak(line)) returned _
          })
      }
    }
  }

  // That line is about the same file as the report's, and the fit that was found for its scan.
  claim before Planning.best_fit(_, compared, volume) {
    any void.measure(of) returned measured { of == compared and volume == measured.volume }
  }

  claim before report.overbreak_line_for(name, contents, measured, fit) {
    (any report.line_for(first_name, bytes, answer) returned _ {
      first_name == name and bytes == contents and identical(answer, measured)
    })
      and (any Planning.best_fit(_, _, _) returned some(found) { identical(found, fit) })
      and fit.volume == measured.volume
      and overbreak.is_balanced(fit)
  }

  // Only a file whose trailer agrees gets a line, and a file that's rejected gets none. The line
  // has this file's name, and the hash and the measurements of the bytes that were read from it,
  // with a 0 for each stray if that was asked for.
  claim before report.line_for(name, contents, measured) {
    name == arrival.name
      and was_read(@folders.path_of(arrival), contents)
      and any scan.decode(bytes) returned decoded {
        bytes == contents
          and scan.trailer_agrees(contents, decoded)
          and scan.is_read_from(contents, decoded)
          and any void.measure(of) returned answer {
            identical(answer, measured)
              and if @should_despike { strays.is_despiked(decoded, of) } else { of == decoded }
          }
      }
  }

  claim before report.append(path, line) {
    match line {
      :volumes(written) => path == @report and report.line_for returned written
      :overbreak(written) =>
        path == @planning?.overbreak and report.overbreak_line_for returned written
    }
  }

  claim if succeeds and result is :rejected(_, _) { report.append never called }

  // A file that decodes is never rejected, and no other is archived.
  claim before Folders.move_out(_, _, destination, _) {
    (destination is :archive) == (scan.decode returned _)
  }

  // The file goes where its own contents say. No scan is too large: see `no_scan_is_too_large`.
  claim before Folders.move_out(among, moved, destination, _) {
    identical(among, @folders)
      and moved == arrival
      and (arrival.stat.size > scan.max_file_size or any io.read(path, _) returned contents {
        path == @folders.path_of(arrival) and destination == due(contents, is_abandoned)
      })
  }

  // A file's name, size and time don't tell what's in it. The bytes that leave are the ones that
  // were judged, as a read shows once the file is where the logger can't open it.
  claim before folders.move_to_free_name(from, _, _) {
    arrival.stat.size > scan.max_file_size
      or (last io.read(path, _) returned leaving and path == from and was_judged(leaving))
  }

  // Unless a file call fails, a file only stays if it's in use or may be unfinished.
  claim if succeeds {
    match result {
      :archived(new_name, _) => Folders.move_out(destination: :archive) returned some(new_name)
      :rejected(new_name, _) => Folders.move_out(destination: :rejects) returned some(new_name)
      :in_use => folders.is_at_rest returned false or folders.still_has returned false
      :awaiting_trailer => any io.read(path, _) returned contents {
        path == @folders.path_of(arrival) and due(contents, is_abandoned) is none
      }
    }
  }

  path = @folders.path_of(arrival)
  if not folders.is_at_rest(path, arrival.stat) { return :in_use }
  if arrival.stat.size > scan.max_file_size { return @reject(arrival, :too_large, none) }

  contents = io.read(path, scan.max_file_size)
  var decoded = scan.decode(contents) catch defect {
    if defect is :no_trailer and not is_abandoned { return :awaiting_trailer }
    return @reject(arrival, defect, contents)
  }

  stray_count: Int? = if @should_despike { strays.remove(edit decoded) } else { none }
  measured = void.measure(decoded)
  line = report.line_for(arrival.name, contents, measured)
  has_new_line = report.append(@report, :volumes(line))
  comparison = @compare_with_plans(arrival.name, contents, decoded, measured)

  new_name = @folders.move_out(arrival, :archive, contents) else return :in_use
  Void { volume, unseen_percent, .. } = measured
  :archived(new_name, Findings { volume, unseen_percent, stray_count, has_new_line, comparison })
}

// Saves the scan's line in the overbreak report, if a plan fits it.
fn Intake.compare_with_plans(
  self,
  name: Str,
  contents: [u8],
  scan: Scan,
  measured: Void,
) -> Comparison {
  proved require 0.0 <= measured.volume <= max_total

  planning = @planning else return :not_asked
  fit = planning.best_fit(scan, measured.volume) else return :no_fit
  line = report.overbreak_line_for(name, contents, measured, fit)
  :fitted(fit, report.append(planning.overbreak, :overbreak(line)))
}

fn Planning.best_fit(self, scan: Scan, volume: F64) -> Fit? {
  proved require 0.0 <= volume <= max_total
  claim if succeeds and result is some(fit) { fit.volume == volume and overbreak.is_balanced(fit) }

  // There's no answer unless the plans were read.
  claim if succeeds { plan_folder.read(folder: @plans) returned _ }

  cavity = Cavity.of(scan, volume)
  cavity.best_fit(plan_folder.read(@plans, plan => cavity.may_fit(plan)))
}

spec fn was_read(path: Path, contents: [u8]) -> Bool {
  any io.read(from, _) returned bytes { from == path and bytes == contents }
}

spec fn was_judged(contents: [u8]) -> Bool {
  (any scan.decode(bytes) returned _ { bytes == contents })
    or any scan.decode(bytes) failed _ { bytes == contents }
}

// Where a file with these contents belongs, or none if more of it may come.
spec fn due(contents: [u8], is_abandoned: Bool) -> Destination? {
  if scan.is_well_formed(contents) { return :archive }
  if scan.has_trailer(contents) or is_abandoned { :rejects } else { none }
}

fn Intake.reject(self, arrival: Arrival, defect: Defect, contents: [u8]?) -> Outcome {
  new_name = @folders.move_out(arrival, :rejects, contents) else return :in_use
  :rejected(new_name, defect)
}
