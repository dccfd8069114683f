// Cuts short the spans over which a supposed stamp has to be tried.
//
// A stamp can fit once in every period of the counters, and solving frames by each of those times
// would take the square of their number. But a clock that drifts can get from one to the next by
// whole periods, so most of them soon allow nothing that the others don't.
import ../counters { Counter }
import ../drift { Drift, trillion }
import ../input { Playback }
import ../windows { Window }

// One stamp may have been made in any of these windows. Returns a span for each, from its own
// start. A time up to `end` fits the stamp in some window just if it does so within that window's
// span.
pub fn until(playback: Playback, windows: [Window], end: Int) -> List<Window> {
  var spans = windows.map(window => window.until(end))
  period = common_period(playback.counters) else return spans
  if period > playback.search.last - playback.search.first { return spans }

  var needed = List<Size>()
  for newest in List.filled_by(windows.size, at => Size(at)).sorted_by(at => windows[at].last) {
    now = windows[newest].last
    needed.push(newest)
    var ranges = needed.map(at => Range(playback.drift, windows[at], now))
    latest = ranges[ranges.size - 1]
    for place in reverse 0..needed.size {
      if ranges[place].meets(latest, period) and is_covered(ranges, place, period) {
        edit span = spans[needed.remove(place)]
        span.last = min(span.last, now)
        _ = ranges.remove(place)
      }
    }
  }

  spans
}

// The same, going back in time to `start`.
pub fn since(playback: Playback, windows: [Window], start: Int) -> List<Window> {
  until(playback, windows.map(window => window.reversed()), -start).map(span => span.reversed())
}

// Returns an advance after which every counter reads as it did, or none if that's too long to hold.
fn common_period(all_counters: [Counter]) -> Int? {
  var period = 1
  for counter in all_counters {
    own = try (counter.size / counter.size.gcd(counter.microsecond)).checked_mul(counter.tick)
    period = try (period / period.gcd(own)).checked_mul(own)
  }

  period
}

// How far the clock may have advanced since a stamp, in trillionths of a microsecond so that
// nothing is rounded. As time passes, each end moves at the same pace in every range. So a range
// that the others cover stays covered.
data Range { least: i128, most: i128 }

fn Range.new(drift: Drift, stamped: Window, now: Int) -> Range {
  Range {
    least: i128(now - stamped.last) * (trillion - drift.parts),
    most: i128(now - stamped.first) * (trillion + drift.parts),
  }
}

// Moves the range by whole periods, so that it begins at `point` or as little before it as it can.
fn Range.up_to(self, point: i128, period: Int) -> Range {
  least = point - (point - @least).floor_mod(i128(period) * trillion)
  Range { least, most: least + @most - @least }
}

fn Range.reversed(self) -> Range { Range { least: -@most, most: -@least } }

fn Range.meets(self, other: Range, period: Int) -> Bool {
  @up_to(other.most, period).most >= other.least
}

// True if two of the other ranges hold the one at `place`, one from each of its ends.
fn is_covered(ranges: [Range], place: Size, period: Int) -> Bool {
  (range, others) = (ranges[place], ranges[..place] + ranges[place + 1..])
  from_below = others.map(other => other.up_to(range.least, period).most).max() else return false
  others.any(other => -other.reversed().up_to(-range.most, period).most <= from_below)
}
