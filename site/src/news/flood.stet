// What the photographs let the paper say of the flood, which can be gone long before its steamer.
import ../rules/chronicle { Issue }
import ../rules/reports { FloodNews, Report }
import ../rules/timetable { photographed }
import ../rules/traces
import ../rules/wear { flood_depth }

// These are in the photograph's units: one pixel of a print that's 300 wide, and three.
const visible = 4.0
const plain = 12.0

// The water's depth in an issue's photograph, and in the one before.
pub data Flood { was: F64, depth: F64 }

// The flood in the last of these issues.
pub fn Flood.new(issues: [Issue]) -> Flood {
  Flood { was: last_depth(issues[..issues.size - 1]), depth: last_depth(issues) }
}

fn last_depth(issues: [Issue]) -> F64 {
  if issues.is_empty() { return 0.0 }
  now = photographed(issues.size - 1)
  flood_depth(now, traces.standing(issues, now))
}

// Gives a report's text, or its other wording if the photograph would belie that.
pub fn Flood.truthful(self, report: Report) -> Text {
  proviso = report.proviso else return report.text
  if @bears_out(proviso.news) { report.text } else { proviso.otherwise }
}

fn Flood.bears_out(self, news: FloodNews) -> Bool {
  match news {
    :risen => @depth >= plain and @depth - @was >= plain
    :fallen => @was >= visible and @was - @depth >= visible
    :in_the_streets => @depth >= plain
  }
}
