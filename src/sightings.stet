// Frames whose times are known, or have been worked out. Either kind of clock is calibrated by
// them.
import ./counters { Counter }
import ./input { BadInput, Frame, Playback }
import ./windows { Times, Window }

// A frame that was recorded at some time in this window.
pub data Sighting {
  frame: Frame,
  time: Window,
  just_reset: List<Size> = [],  // the counters that reset since the frame before it, by index
}

// True if these are the known frames at their times, and no others.
pub spec fn are_known(playback: Playback, sightings: [Sighting]) -> Bool {
  (every sighting in sightings {
    playback.frames.has(sighting.frame)
      and sighting.frame.known_time == sighting.time.first
      and sighting.time.last == sighting.time.first
      and sighting.just_reset.is_empty()
  })
    and every frame in playback.frames {
      frame.known_time is none or any sighting in sightings { sighting.frame == frame }
    }
}

pub spec fn are_in_time_order(sightings: [Sighting]) -> Bool {
  every later in 0..sightings.size {
    every earlier in 0..later { sightings[earlier].time.first <= sightings[later].time.first }
  }
}

// True if each sighting's window ends before the next one's begins, or just as it does.
pub spec fn are_surely_ordered(sightings: [Sighting]) -> Bool {
  every later in 0..sightings.size {
    every earlier in 0..later { sightings[earlier].time.last <= sightings[later].time.first }
  }
}

// Returns the known frames in order of time.
pub fn known_sightings(playback: Playback) -> List<Sighting> {
  claim are_known(playback, result) and are_in_time_order(result)

  var known = List<Sighting>()
  for frame in playback.frames {
    if frame.known_time is some(time) { known.push(Sighting { frame, time: Window.at(time) }) }
  }

  known.sort_by(sighting => (sighting.time.first, sighting.frame.id[..]))
  known
}

// Keeps the sightings in order of time, with one for each frame.
pub fn add_sighting(edit sightings: List<Sighting>, take sighting: Sighting) {
  if sightings.find_where(other => other.frame.id == sighting.frame.id) is some(at) {
    previous = sightings.remove(at)
    sighting.time = sighting.time.overlap(previous.time) else previous.time
    sighting.just_reset.extend(previous.just_reset)
  }

  sightings.insert(
    sightings.partition_point(other => other.time.first <= sighting.time.first),
    sighting,
  )
}

pub fn steps_between(earlier: Sighting, later: Sighting) -> Window {
  Window { first: later.time.first - earlier.time.last, last: later.time.last - earlier.time.first }
}

// True if each counter may have run on from the one's reading to the other's, or else had the time
// to reset and count up to it.
pub fn may_lead_to(playback: Playback, earlier: Sighting, later: Sighting) -> Bool {
  possible = playback.drift.advances_over(steps_between(earlier, later))
  every index, counter in playback.counters {
    (from, to) = (earlier.frame.readings[index], later.frame.readings[index])
    counter.skip_unsteady(from, to, possible.first) <= possible.last
      or not counter.steps_with_reset(to, Times.of(possible)).is_empty()
  }
}

// The refusal for two known frames that no reset can reconcile.
pub fn disagreement(earlier: Sighting, later: Sighting, counter: Counter) -> BadInput {
  pair = "known frames {earlier.frame.id} and {later.frame.id}"
  BadInput { message: "{pair} disagree about {counter.name}, and no reset explains it" }
}

// A part of the time during which a counter may have had one phase.
pub type Extent = whole | before_first_seen | after_last_seen

// Two sightings between which some counter must have reset.
pub data Clash {
  choices: List<List<Size>>,  // of the counters to blame, by index
  after: Text,
  before: Text,
  time: Window,
}

pub fn Clash.new(take choices: List<List<Size>>, earlier: Sighting, later: Sighting) -> Clash {
  time = Window { first: earlier.time.first, last: later.time.last }
  Clash { choices, after: earlier.frame.id, before: later.frame.id, time }
}

pub fn Clash.blames(self, index: Size) -> Bool { @choices.any(reset => reset.has(index)) }

// How long a phase that's only supposed may have lasted, from the sighting that would show it.
pub type Lifetime =
  | until(Int)  // it began at the sighting's reset, and lasted until this time at most
  | since(Int)  // it ended at that reset, and began no earlier than this
