// Writes a report as JSON, for another program to read. Times are exact decimal seconds.
import json { Json }
import ./entries { Entry, Status }
import ./gaps { Gap, Missing }
import ./input { Position, Seconds }
import ./placing { Break, Concern }
import ./report { Report }
import ./resets { Reset }
import ./times { Window }

data Document is Json {
  timeline: List<FrameRow> = [],
  ambiguous: List<FrameRow> = [],
  unplaced: List<FrameRow> = [],
  gaps: List<GapRow>,
  missing: List<Missing>,
  resets: List<ResetRow>,
  breaks: List<Break>,
}

data FrameRow {
  frame: Text,
  recording: Text,
  position: Position?,
  status: Status,
  concern: Concern?,
  times: List<Possibility>,
}

data Possibility { time: Seconds, earliest: Seconds, latest: Seconds }
data GapRow { after: Text, before: Text, from: Seconds, to: Seconds, ambiguous_frames: Int }

data ResetRow {
  counters: List<List<Text>>,
  after: Text,
  before: Text,
  from: Seconds?,
  to: Seconds?,
}

pub fn render(report: Report) -> Text {
  var document = Document {
    gaps: report.gaps.map(gap => gap_row(gap)),
    missing: report.missing,
    resets: report.resets.map(reset => reset_row(reset)),
    breaks: report.breaks,
  }

  for entry in report.entries {
    match entry.status() {
      :known | :solved | :doubtful => document.timeline.push(frame_row(entry))
      :ambiguous => document.ambiguous.push(frame_row(entry))
      :unplaced => document.unplaced.push(frame_row(entry))
    }
  }

  json.encode(document) + "\n"
}

fn frame_row(entry: Entry) -> FrameRow {
  FrameRow {
    frame: entry.frame.id,
    recording: entry.frame.recording,
    position: entry.frame.position,
    status: entry.status(),
    concern: entry.concern,
    times: entry.times.windows.map(window => possibility(window)),
  }
}

fn possibility(window: Window) -> Possibility {
  Possibility {
    time: Seconds.units(window.middle()),
    earliest: Seconds.units(window.first),
    latest: Seconds.units(window.last),
  }
}

fn gap_row(gap: Gap) -> GapRow {
  Gap { after, before, from, to, ambiguous_frames } = gap
  GapRow { after, before, from: Seconds.units(from), to: Seconds.units(to), ambiguous_frames }
}

fn reset_row(reset: Reset) -> ResetRow {
  ResetRow {
    counters: reset.counters,
    after: reset.after,
    before: reset.before,
    from: reset.time.map(time => Seconds.units(time.first)),
    to: reset.time.map(time => Seconds.units(time.last)),
  }
}
