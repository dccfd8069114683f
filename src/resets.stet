// Lists the places where a counter must have reset.
import ./calibration { Sighting }
import ./chains { Chain }
import ./entries { Entry }
import ./input { Playback }
import ./placing { Placement }
import ./times { Times, Window }

pub data Reset {
  // Each list is the counters that reset together. If there are several, any one could be right.
  counters: List<List<Text>>,
  after: Text,
  before: Text,
  // From the earliest that `after` can be, to the latest that `before` can be. This is none unless
  // each of them has one time.
  time: Window?,
}

pub fn find(
  playback: Playback,
  all_chains: [Chain],
  placements: [Placement],
  ordered: [Entry],
) -> List<Reset> {
  claim if result.is_empty() { chains.have_no_jumps(all_chains) }

  between_neighbors = in_chains(playback, all_chains, placements)
  others = in_timeline(playback, ordered).filter(broad => {
    not between_neighbors.any(exact => exact.accounts_for(broad))
  })

  var found = between_neighbors + others
  found.sort_by(reset => reset.time?.first else Int.max_value())
  found
}

// The timeline shows the resets between neighbors again, often less exactly.
fn Reset.accounts_for(self, broad: Reset) -> Bool {
  (some(inner), some(outer)) = (@time, broad.time) else return false
  outer.first <= inner.middle() <= outer.last
    and @counters.any(names => names.has(broad.counters[0][0]))
}

fn in_chains(playback: Playback, all_chains: [Chain], placements: [Placement]) -> List<Reset> {
  claim if result.is_empty() { chains.have_no_jumps(all_chains) }

  var found = List<Reset>()
  for chain in all_chains {
    for jump in chain.jumps {
      (earlier, later) = (chain.members[jump.at - 1], chain.members[jump.at])
      found.push(Reset {
        counters: jump.explanations.map(
          each => each.reset.map(index => playback.counters[index].name)
        ),
        after: playback.frames[earlier].id,
        before: playback.frames[later].id,
        time: time_between(placements[earlier], placements[later]),
      })
    }
  }

  found
}

fn time_between(earlier: Placement, later: Placement) -> Window? {
  Window.between((try earlier.times.only()).first, (try later.times.only()).last)
}

// Two frames of the timeline, such that no one phase of a counter fits them and those between.
data Clash { counter: Size, after: Text, before: Text, time: Window }

// A stamp that's a little damaged can clash with the timeline just as a reset would. So a clash
// only counts if there's still one without the frames at its ends, apart from known ones.
fn in_timeline(playback: Playback, all_entries: [Entry]) -> List<Reset> {
  var sightings = surely_ordered(all_entries)
  suspected = clashes(playback, sightings)
  if suspected.is_empty() { return [] }

  ends = Set.of(suspected.flat_map(clash => [clash.after, clash.before]))
  sightings.retain(each => each.frame.known_time is not none or not ends.has(each.frame.id))
  remaining = clashes(playback, sightings)
  clashing_times = List.filled_by(playback.counters.size, index => {
    Times.of_all(remaining.filter(clash => clash.counter == index).map(clash => clash.time))
  })

  suspected
    .filter(clash => not Times.of(clash.time).touching(clashing_times[clash.counter]).is_empty())
    .map(clash => Reset {
      counters: [[playback.counters[clash.counter].name]],
      after: clash.after,
      before: clash.before,
      time: clash.time,
    })
}

// Follows each counter along the sightings, and finds where no one phase fits them.
fn clashes(playback: Playback, sightings: [Sighting]) -> List<Clash> {
  var found = List<Clash>()
  for index, counter in playback.counters {
    for run in calibration.steady_runs(counter, index, sightings)[1..] {
      later = sightings[run.first]
      earlier = sightings[calibration.last_before_reset(counter, index, sightings[..=run.first])]
      found.push(Clash {
        counter: index,
        after: earlier.frame.id,
        before: later.frame.id,
        time: Window { first: earlier.time.first, last: later.time.last },
      })
    }
  }

  found
}

// Returns trusted frames whose order is certain. Two that overlap in time might be either way round
// a reset, and would then show it three times. Every known frame is kept.
fn surely_ordered(all_entries: [Entry]) -> List<Sighting> {
  var trusted = List<Sighting>()
  for entry in all_entries {
    if entry.status() is :known | :solved {
      trusted.push(Sighting { frame: entry.frame, time: entry.times.windows[0] })
    }
  }

  trusted.sort_by(sighting => (sighting.time.last, sighting.frame.known_time is none))
  var ordered = List<Sighting>()
  for sighting in take trusted {
    overlaps = ordered.last() is some(latest) and sighting.time.first <= latest.time.last
    if not overlaps or sighting.frame.known_time is not none { ordered.push(sighting) }
  }

  ordered
}
