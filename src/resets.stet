// Lists the places where a counter must have reset.
import ./chains { Chain }
import ./counters { Counter }
import ./drifting/pairs
import ./entries { Entry }
import ./exact/phases
import ./input { Playback }
import ./links
import ./placing { Placement }
import ./sightings { Clash, Sighting, are_surely_ordered, known_sightings }
import ./windows { Times, Window }

part proofs/resets

pub data Reset {
  // Each list is the counters that reset together. If there are several, any one could be right.
  counters: List<List<Text>>,
  after: Text,
  before: Text,
  // From the earliest that `after` can be, to the latest that `before` can be. This is none unless
  // each of them is known or solved.
  time: Window?,
}

// True if the frames that it names are of one recording, and no step between them reproduces both
// of their stamps, whatever the phases are. A loose end is no evidence, as it may just be damaged.
pub spec fn Reset.is_forced_by_neighbors(self, playback: Playback) -> Bool {
  any earlier in playback.frames {
    earlier.id == @after and any later in playback.frames {
      later.id == @before
        and links.disagree(playback, earlier, later)
        and not chains.is_loose_end(playback, earlier)
        and not chains.is_loose_end(playback, later)
    }
  }
}

// True if the counter that it names can't have kept one phase throughout its time.
pub spec fn Reset.is_forced_by_timeline(self, playback: Playback, all_entries: [Entry]) -> Bool {
  @time is some(span)
    and @counters.size == 1
    and @counters[0].size == 1
    and any index, counter in playback.counters {
      @counters[0][0] == counter.name and no_phase_fits(all_entries, counter, index, span)
    }
}

// True if each phase is ruled out by some known or solved frame in the span, at every time that the
// frame may have.
pub spec fn no_phase_fits(
  all_entries: [Entry],
  counter: Counter,
  index: Int,
  span: Window,
) -> Bool {
  every phase: Int {
    any entry in all_entries {
      entry.status() is :known | :solved and every time: Int {
        if entry.times.has(time) {
          span.has(time)
            and (not (0 <= index < entry.frame.readings.size)
              or not counter.is_within_jitter(entry.frame.readings[index], phase, time))
        }
      }
    }
  }
}

// True if the frames that it names are known or solved, and don't fit each other at any of their
// times.
pub spec fn Reset.is_forced_despite_drift(self, playback: Playback, all_entries: [Entry]) -> Bool {
  any earlier: Sighting, later: Sighting {
    earlier.frame.id == @after
      and later.frame.id == @before
      and is_evidence(earlier, playback, all_entries)
      and is_evidence(later, playback, all_entries)
      and not pairs.may_fit(playback, earlier, later)
  }
}

pub spec fn Reset.is_forced_by_times(self, playback: Playback, all_entries: [Entry]) -> Bool {
  if playback.drift.is_zero() {
    @is_forced_by_timeline(playback, all_entries)
  } else {
    @is_forced_despite_drift(playback, all_entries)
  }
}

pub spec fn are_forced(found: [Reset], playback: Playback, all_entries: [Entry]) -> Bool {
  every reset in found {
    reset.is_forced_by_neighbors(playback) or reset.is_forced_by_times(playback, all_entries)
  }
}

pub fn find(
  playback: Playback,
  all_chains: [Chain],
  placements: [Placement],
  ordered: [Entry],
) -> List<Reset> {
  claim if result.is_empty() { chains.have_no_jumps(all_chains) }
  claim if every chain in all_chains {
    chain.is_in_order(playback.frames)
      and chain.jumps_are_forced(playback)
      and chain.blames_no_loose_end(playback)
  } {
    are_forced(result, playback, ordered)
  }

  between_neighbors = in_chains(playback, all_chains, placements)
  var found = with_others(between_neighbors, in_timeline(playback, ordered))
  if not playback.drift.is_zero() { found = with_others(found, between_known(playback)) }
  found.sort_by(reset => reset.time?.first else Int.max_value())
  found
}

// The timeline shows the resets between neighbors again, often less exactly, and so do known
// frames. This adds just those of `others` that have no choice of counters which is listed already.
fn with_others(listed: [Reset], others: [Reset]) -> List<Reset> {
  claim result.size >= listed.size
    and every reset in result { listed.has(reset) or others.has(reset) }

  listed + others.filter(broad => {
    not broad.counters.any(names => {
      names.all(name => listed.any(exact => exact.accounts_for(name, broad.time)))
    })
  })
}

fn Reset.accounts_for(self, name: Str, broad: Window?) -> Bool {
  (some(inner), some(outer)) = (@time, broad) else return false
  outer.first <= inner.middle() <= outer.last and @counters.any(names => names.has(name))
}

fn in_chains(playback: Playback, all_chains: [Chain], placements: [Placement]) -> List<Reset> {
  claim if result.is_empty() { chains.have_no_jumps(all_chains) }
  claim if every chain in all_chains {
    chain.is_in_order(playback.frames)
      and chain.jumps_are_forced(playback)
      and chain.blames_no_loose_end(playback)
  } {
    every reset in result { reset.is_forced_by_neighbors(playback) }
  }

  var found = List<Reset>()
  for chain in all_chains {
    for jump in chain.jumps {
      (earlier, later) = (chain.members[jump.at - 1], chain.members[jump.at])
      found.push(Reset {
        counters: jump.explanations.map(
          each => each.reset.map(index => playback.counters[index].name)
        ),
        after: playback.frames[earlier].id,
        before: playback.frames[later].id,
        time: time_between(placements[earlier], placements[later]),
      })
    }
  }

  found
}

fn time_between(earlier: Placement, later: Placement) -> Window? {
  if earlier.concern is not none or later.concern is not none { return none }

  Window.between((try earlier.times.only()).first, (try later.times.only()).last)
}

fn Reset.of_clash(playback: Playback, clash: Clash) -> Reset {
  Reset {
    counters: clash.choices.map(reset => reset.map(index => playback.counters[index].name)),
    after: clash.after,
    before: clash.before,
    time: clash.time,
  }
}

// A stamp that's a little damaged can clash with the timeline just as a reset would. So a clash
// only counts if there's still one without the frames at its ends, apart from known ones.
fn in_timeline(playback: Playback, all_entries: [Entry]) -> List<Reset> {
  claim every reset in result { reset.is_forced_by_times(playback, all_entries) }

  var sightings = surely_ordered(all_entries)
  suspected = clashes(playback, sightings)
  prove if playback.drift.is_zero() {
    every clash in suspected {
      clash.choices is [[index]]
        and index < playback.counters.size
        and no_phase_fits(all_entries, playback.counters[index], index, clash.time)
    }
  }

  if suspected.is_empty() { return [] }

  ends = Set.of(suspected.flat_map(clash => [clash.after, clash.before]))
  sightings.retain(each => each.frame.known_time is not none or not ends.has(each.frame.id))
  remaining = clashes(playback, sightings)
  clashing_times = List.filled_by(playback.counters.size, index => {
    Times.of_all(remaining.filter(clash => clash.blames(index)).map(clash => clash.time))
  })

  suspected
    .filter(clash => any index, times in clashing_times {
      clash.blames(index) and not Times.of(clash.time).touching(times).is_empty()
    })
    .map(clash => Reset.of_clash(playback, clash))
}

// With drift, the frames between two known frames can each fit the next though those two don't fit.
fn between_known(playback: Playback) -> List<Reset> {
  claim every all_entries: List<Entry> {
    every reset in result { reset.is_forced_despite_drift(playback, all_entries) }
  }

  pairs.misfits(playback, known_sightings(playback))
    .flat_map(misfit => pairs.clashes_of(playback, misfit.earlier, misfit.later))
    .map(clash => Reset.of_clash(playback, clash))
}

fn clashes(playback: Playback, sightings: [Sighting]) -> List<Clash> {
  claim if playback.drift.is_zero() and are_surely_ordered(sightings) {
    every clash in result { phases.rules_out_all(clash, playback, sightings) }
  }

  claim if not playback.drift.is_zero() {
    every clash in result { pairs.is_misfit(clash, playback, sightings) }
  }

  if playback.drift.is_zero() {
    phases.clashes(playback, sightings)
  } else {
    pairs.clashes(playback, sightings)
  }
}

// Returns trusted frames whose order is certain. Two that overlap in time might be either way round
// a reset, and would then show it three times. Every known frame is kept.
fn surely_ordered(all_entries: [Entry]) -> List<Sighting> {
  claim are_surely_ordered(result)
    and every sighting in result { is_trusted(sighting, all_entries) }

  var trusted = List<Sighting>()
  for entry in all_entries {
    if entry.status() is :known | :solved {
      trusted.push(Sighting { frame: entry.frame, time: entry.times.windows[0] })
    }
  }

  trusted.sort_by(sighting => (sighting.time.last, sighting.frame.known_time is none))
  var ordered = List<Sighting>()
  for sighting in take trusted {
    invariant are_surely_ordered(ordered)
      and every each in ordered { is_trusted(each, all_entries) }

    // Only a known frame may share an instant with the one before it.
    least_gap = if sighting.frame.known_time is none { 1 } else { 0 }
    if ordered.last() is some(latest) and sighting.time.first - latest.time.last < least_gap {
      continue
    }

    ordered.push(sighting)
  }

  ordered
}
