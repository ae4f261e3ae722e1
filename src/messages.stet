// Words the log's line on what became of a file in the drop folder.
import ./intake { Comparison, Findings, Outcome }

// `settle` is how long a file with no trailer is waited for.
pub fn log_outcome(name: Str, outcome: Outcome, settle: Duration) {
  match outcome {
    :archived(new_name, findings) => log_archived(name, new_name, findings)
    :rejected(new_name, defect) => Log.line("{name}: {defect}; rejected as {new_name}")
    :awaiting_trailer => Log.line("{name}: no trailer yet; waiting {settle} for more")
    :in_use => {}  // It's tried at every sweep, so this would fill the log.
  }
}

pub fn log_failure<E: Shown>(name: Str, reason: E, retry_delay: Duration) {
  Log.line("{name}: {reason}; trying again in {retry_delay}")
}

// Each of the notes ends in its own semicolon, since any of them can be left out.
fn log_archived(name: Str, new_name: Str, findings: Findings) {
  (size, share) = (findings.volume.to_fixed(3), findings.unseen_percent.to_fixed(1))
  strays: LogLine = if findings.stray_count is some(count) { "strays: {count}; " } else { "" }
  remark: LogLine = if findings.has_new_line { "" } else { "already in the report; " }
  notes: LogLine = "{strays}{remark}{describe(findings.comparison)}"
  Log.line("{name}: {size} m3; {share}% unseen; {notes}archived as {new_name}")
}

fn describe(comparison: Comparison) -> LogLine {
  match comparison {
    :not_asked => ""
    :no_fit => "no plan fits; "
    :fitted(fit, has_new_line) => {
      (over, under) = (fit.overbreak.to_fixed(3), fit.underbreak.to_fixed(3))
      planned: LogLine = "plan {fit.name} of {fit.planned.to_fixed(3)} m3"
      remark: LogLine = if has_new_line { "" } else { "already in the overbreak report; " }
      "{planned}; {over} m3 overbreak; {under} m3 underbreak; {remark}"
    }
  }
}
