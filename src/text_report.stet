// Lays a report out for a person to read.
import unicode { Align }
import ./drifting/gains { Gain }
import ./entries { Entry, Status }
import ./gaps { Gap, Missing }
import ./input { Seconds }
import ./report { Report }
import ./resets { Reset }
import ./windows { Window }

type Rows = List<List<Text>>

data FrameTables { timeline: Rows = [], ambiguous: Rows = [], unplaced: Rows = [] }

pub fn render(report: Report) -> Text {
  FrameTables { timeline, ambiguous, unplaced } = frame_tables(report.entries)
  var sections: List<Text> = [
    summary(report),
    section("Timeline", ">time >+/- frame recording >position status", timeline),
    section("Ambiguous", ">time >+/- frame recording >position status", ambiguous),
    section("Unplaced", "frame recording >position status", unplaced),
    section("Gaps", ">from >to >length after before", report.gaps.map(gap => gap_row(gap))),
    section(
      "Missing positions",
      "recording >first >last after before",
      report.missing.map(missing => missing_row(missing)),
    ),
    section(
      "Resets",
      ">from >to counter after before",
      report.resets.map(reset => reset_row(reset)),
    ),
    section("Breaks", "after before", report.breaks.map(cut => [cut.after, cut.before])),
  ]

  if report.clock is some(found) {
    rows = found.map(gain => gain_row(gain))
    sections.push(section("Clock", ">from >to >gain >+/- after before", rows))
  }

  sections.join("\n")
}

// Each entry is in one table, once, with a row for each of its times.
fn frame_tables(listed: [Entry]) -> FrameTables {
  claim result.timeline
    == listed.filter(entry => entry.times.windows.size == 1).flat_map(entry => timed_rows(entry))
  claim result.ambiguous
    == listed.filter(entry => entry.times.windows.size > 1).flat_map(entry => timed_rows(entry))
  claim result.unplaced
    == listed.filter(entry => entry.times.windows.size == 0).map(entry => unplaced_row(entry))

  var tables = FrameTables {}
  for entry in listed {
    match entry.status() {
      :known | :solved | :doubtful => tables.timeline.append(timed_rows(entry))
      :ambiguous => tables.ambiguous.append(timed_rows(entry))
      :unplaced => tables.unplaced.push(unplaced_row(entry))
    }
  }

  tables
}

fn summary(report: Report) -> Text {
  counts = Status.all.map(status => {
    "{report.entries.count(entry => entry.status() == status)} {status.name}"
  })

  var line = "{report.entries.size.with_noun("frame")}: {counts.join(", ")}."
  if report.repeated_rows > 0 {
    line.add(" Skipped {report.repeated_rows.with_noun("repeated row")}.")
  }

  "{line} Times are in seconds.\n"
}

// `header` has a word for each column, which starts with > if the column is aligned right.
fn section(title: Str, header: Str, take rows: Rows) -> Text {
  if rows.is_empty() { return "{title}: none\n" }

  rows.insert(0, header.words().map(word => "{word.trim_prefix(">")}"))
  alignments = header.words().map(word => if word.starts_with(">") { Align.right } else { :left })
  "{title}\n{unicode.format_table(rows, alignments)}"
}

fn seconds(microseconds: Int) -> Text { Seconds.units(microseconds).text() }

fn time_cells(window: Window) -> List<Text> { [seconds(window.middle()), seconds(window.margin())] }

fn frame_cells(entry: Entry) -> List<Text> {
  [
    entry.frame.id,
    entry.frame.recording,
    entry.frame.position.map(position => "{position}") else "-",
  ]
}

fn status_cell(entry: Entry) -> Text {
  name = entry.status().name
  if entry.concern is some(concern) { "{name}: {concern.message}" } else { "{name}" }
}

fn unplaced_row(entry: Entry) -> List<Text> {
  claim result.first() == entry.frame.id

  frame_cells(entry) + [status_cell(entry)]
}

// Each possible time has a row, and only the first names the frame.
fn timed_rows(entry: Entry) -> Rows {
  claim result.size == entry.times.windows.size
  claim every at, window in entry.times.windows {
    (if at == 0 { result[at].get(2) == entry.frame.id } else { result[at].size == 2 })
      and result[at][0] == (if at == 0 { "" } else { "or " }) + seconds(window.middle())
      and result[at][1] == seconds(window.margin())
  }

  var rows = Rows()
  rows.push(time_cells(entry.times.windows[0]) + frame_cells(entry) + [status_cell(entry)])
  for window in entry.times.windows[1..] {
    cells = time_cells(window)
    rows.push(["or {cells[0]}", cells[1]])
  }

  rows
}

fn gap_row(gap: Gap) -> List<Text> {
  var row: List<Text> = [
    seconds(gap.from),
    seconds(gap.to),
    seconds(gap.to - gap.from),
    gap.after,
    gap.before,
  ]
  if gap.ambiguous_frames > 0 {
    row.push("may hold {gap.ambiguous_frames.with_noun("ambiguous frame")}")
  }

  row
}

fn missing_row(missing: Missing) -> List<Text> {
  [
    missing.recording,
    "{missing.first_position}",
    "{missing.last_position}",
    missing.after,
    missing.before,
  ]
}

fn reset_row(reset: Reset) -> List<Text> {
  names = reset.counters.map(together => together.join(" and ")).join(", or ")
  ends: List<Text> = if reset.time is some(time) {
    [seconds(time.first), seconds(time.last)]
  } else {
    ["?", "?"]
  }

  ends + [names, reset.after, reset.before]
}

fn gain_row(gain: Gain) -> List<Text> {
  [seconds(gain.from), seconds(gain.to)] + time_cells(gain.amount) + [gain.after, gain.before]
}
