// Lays a report out for a person to read.
import unicode { Align }
import ./input { Seconds }
import ./report { Entry, Report, Status }
import ./times { Window }

pub fn render(report: Report) -> Text {
  var timeline = List<List<Text>>(), ambiguous = List<List<Text>>(), unplaced = List<List<Text>>()
  for entry in report.entries {
    match entry.status() {
      :known | :solved => timeline.push(timeline_row(entry))
      :ambiguous => ambiguous.extend(ambiguous_rows(entry))
      :unplaced => unplaced.push(frame_cells(entry) + ["no time reproduces its counters"])
    }
  }

  [
    summary(report),
    section("Timeline", ["time", "+/-", "frame", "recording", "position", "status"], timeline, [
      :right,
      :right,
    ]),
    section("Ambiguous", ["frame", "recording", "position", "time", "+/-"], ambiguous, [
      :left,
      :left,
      :left,
      :right,
      :right,
    ]),
    section("Unplaced", ["frame", "recording", "position", "why"], unplaced, []),
  ].join("\n")
}

fn summary(report: Report) -> Text {
  counts = Status.all.map(status => {
    "{report.entries.count(entry => entry.status() == status)} {status.name}"
  })

  "{report.entries.size.with_noun("frame")}: {counts.join(", ")}. Times are in seconds.\n"
}

fn section(title: Str, header: [Str], take rows: List<List<Text>>, alignments: [Align]) -> Text {
  if rows.is_empty() { return "{title}: none\n" }

  rows.insert(0, header.map(name => "{name}"))
  "{title}\n{unicode.format_table(rows, alignments)}"
}

fn seconds(microseconds: Int) -> Text { Seconds.units(microseconds).text() }

fn time_cells(window: Window) -> List<Text> {
  [seconds(window.middle()), seconds(window.middle() - window.first)]
}

fn frame_cells(entry: Entry) -> List<Text> {
  [entry.frame.id, entry.frame.recording, "{entry.frame.position}"]
}

fn timeline_row(entry: Entry) -> List<Text> {
  time_cells(entry.times.windows[0]) + frame_cells(entry) + ["{entry.status().name}"]
}

// Each possible time has a row, and only the first names the frame.
fn ambiguous_rows(entry: Entry) -> List<List<Text>> {
  var rows = List<List<Text>>()
  for window in entry.times.windows {
    lead: List<Text> = if rows.is_empty() { frame_cells(entry) } else { ["", "", "or"] }
    rows.push(lead + time_cells(window))
  }

  rows
}
