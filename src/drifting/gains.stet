// Measures a clock that drifts against the known frames.
import ../input { Playback }
import ../sightings { known_sightings }
import ../windows { Window }
import ./stamps

// What the clock gained between two known frames that are next to each other. A loss is negative.
pub data Gain {
  after: Text,
  before: Text,
  from: Int,
  to: Int,
  amount: Window,  // from the least to the most, going by those two frames and the drift alone
}

// True if it names two known frames at their times, and covers every gain that fits them.
spec fn Gain.is_sound(self, playback: Playback) -> Bool {
  any earlier in playback.frames {
    earlier.id == @after and earlier.known_time == @from and any later in playback.frames {
      later.id == @before and later.known_time == @to and every advance: Int {
        if stamps.fits_by(playback, earlier, later, @to - @from, advance) {
          @amount.has(advance - (@to - @from))
        }
      }
    }
  }
}

// Leaves out two frames that don't fit each other.
pub fn between_known(playback: Playback) -> List<Gain> {
  claim every gain in result { gain.is_sound(playback) }

  known = known_sightings(playback)
  var found = List<Gain>()
  for at in 1..known.size {
    (earlier, later) = (known[at - 1], known[at])
    (from, to) = (earlier.time.first, later.time.first)
    step = to - from
    advance = stamps.steady_advances(playback, earlier.frame, later.frame, Window.at(step)).hull()
      else continue
    amount = Window { first: advance.first - step, last: advance.last - step }
    found.push(Gain { after: earlier.frame.id, before: later.frame.id, from, to, amount })
  }

  found
}
