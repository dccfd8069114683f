// Measures a clock that drifts against the known frames.
import ./calibration
import ./input { Playback }
import ./links
import ./times { Window }

// What the clock gained between two known frames that are next to each other. A loss is negative.
pub data Gain {
  after: Text,
  before: Text,
  from: Int,
  to: Int,
  amount: Window,  // from the least to the most, going by those two frames and the drift alone
}

// Leaves out two frames that don't fit each other.
pub fn between_known(playback: Playback) -> List<Gain> {
  known = calibration.known_sightings(playback)
  var found = List<Gain>()
  for at in 1..known.size {
    (earlier, later) = (known[at - 1], known[at])
    (from, to) = (earlier.time.first, later.time.first)
    step = to - from
    advance = links.steady_advances(playback, earlier.frame, later.frame, Window.at(step)).hull()
      else continue
    amount = Window { first: advance.first - step, last: advance.last - step }
    found.push(Gain { after: earlier.frame.id, before: later.frame.id, from, to, amount })
  }

  found
}
