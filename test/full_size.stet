// Runs lines as long as users have them. The time limits leave room for a busy machine, and the
// subjects are one script so that they don't run side by side.

import ./full_size/extras
import ./full_size/files
import ./full_size/lenders
import ./full_size/lines
import ./full_size/shrinks
import ./full_size/timeouts
import ./shared/timing { Report }

fn main() -> u8 {
  var report = Report()
  timeouts.run(edit report)
  shrinks.run(edit report)
  lines.run(edit report)
  lenders.run(edit report)
  files.run(edit report)
  extras.run(edit report)
  report.exit_code()
}
