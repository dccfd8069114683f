// Writes a report as JSON, for another program to read. Times are exact decimal seconds.
import json { Json }
import ./drifting/gains { Gain }
import ./entries { Entry, Status }
import ./gaps { Gap, Missing }
import ./input { Position, Seconds }
import ./placing { Break, Concern }
import ./report { Report }
import ./resets { Reset }
import ./windows { Window }

data Document is Json {
  timeline: List<FrameRow> = [],
  ambiguous: List<FrameRow> = [],
  unplaced: List<FrameRow> = [],
  gaps: List<GapRow>,
  missing: List<Missing>,
  resets: List<ResetRow>,
  breaks: List<Break>,
  repeated_rows: Int?,
  clock: List<GainRow>?,
}

data FrameRow {
  frame: Text,
  recording: Text,
  position: Position?,
  status: Status,
  concern: Concern?,
  times: List<Possibility>,
}

data Possibility { time: Seconds, earliest: Seconds, latest: Seconds }
data GapRow { after: Text, before: Text, from: Seconds, to: Seconds, ambiguous_frames: Int }

data ResetRow {
  counters: List<List<Text>>,
  after: Text,
  before: Text,
  from: Seconds?,
  to: Seconds?,
}

data GainRow {
  after: Text,
  before: Text,
  from: Seconds,
  to: Seconds,
  least_gain: Seconds,
  most_gain: Seconds,
}

// True if there's one row for each entry, in order, with its id, its status and all of its windows.
spec fn show(rows: [FrameRow], shown: [Entry]) -> Bool {
  rows.size == shown.size and every at, row in rows { row.shows(shown[at]) }
}

spec fn FrameRow.shows(self, entry: Entry) -> Bool {
  @frame == entry.frame.id
    and @status == entry.status()
    and @times.size == entry.times.windows.size
    and every at, window in entry.times.windows {
      @times[at].earliest.units == window.first
        and @times[at].latest.units == window.last
        and window.has(@times[at].time.units)
    }
}

spec fn Document.lists(self, listed: [Entry]) -> Bool {
  show(@timeline, listed.filter(entry => entry.times.windows.size == 1))
    and show(@ambiguous, listed.filter(entry => entry.times.windows.size > 1))
    and show(@unplaced, listed.filter(entry => entry.times.windows.size == 0))
}

spec fn Document.counts(self, skipped: Int) -> Bool {
  if skipped == 0 { @repeated_rows is none } else { @repeated_rows == skipped }
}

pub fn render(report: Report) -> Text {
  // Whoever reads the JSON finds each entry once, with all of its times, and how many rows were
  // skipped, if any were.
  claim any document: Document {
    json.means(result, document)
      and document.lists(report.entries)
      and document.counts(report.repeated_rows)
  }

  json.encode(document_of(report)) + "\n"
}

fn document_of(report: Report) -> Document {
  claim result.lists(report.entries) and result.counts(report.repeated_rows)

  var document = Document {
    gaps: report.gaps.map(gap => gap_row(gap)),
    missing: report.missing,
    resets: report.resets.map(reset => reset_row(reset)),
    breaks: report.breaks,
    repeated_rows: if report.repeated_rows == 0 { none } else { report.repeated_rows },
    clock: report.clock.map(found => found.map(gain => gain_row(gain))),
  }

  for at, entry in report.entries {
    invariant document.lists(report.entries[..at])

    match entry.status() {
      :known | :solved | :doubtful => document.timeline.push(frame_row(entry))
      :ambiguous => document.ambiguous.push(frame_row(entry))
      :unplaced => document.unplaced.push(frame_row(entry))
    }
  }

  document
}

fn frame_row(entry: Entry) -> FrameRow {
  claim result.shows(entry)

  FrameRow {
    frame: entry.frame.id,
    recording: entry.frame.recording,
    position: entry.frame.position,
    status: entry.status(),
    concern: entry.concern,
    times: entry.times.windows.map(window => possibility(window)),
  }
}

fn possibility(window: Window) -> Possibility {
  Possibility {
    time: Seconds.units(window.middle()),
    earliest: Seconds.units(window.first),
    latest: Seconds.units(window.last),
  }
}

fn gap_row(gap: Gap) -> GapRow {
  Gap { after, before, from, to, ambiguous_frames } = gap
  GapRow { after, before, from: Seconds.units(from), to: Seconds.units(to), ambiguous_frames }
}

fn reset_row(reset: Reset) -> ResetRow {
  ResetRow {
    counters: reset.counters,
    after: reset.after,
    before: reset.before,
    from: reset.time.map(time => Seconds.units(time.first)),
    to: reset.time.map(time => Seconds.units(time.last)),
  }
}

fn gain_row(gain: Gain) -> GainRow {
  GainRow {
    after: gain.after,
    before: gain.before,
    from: Seconds.units(gain.from),
    to: Seconds.units(gain.to),
    least_gain: Seconds.units(gain.amount.first),
    most_gain: Seconds.units(gain.amount.last),
  }
}
