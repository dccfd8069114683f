// Narrows the frames of a recording that has no positions. All that's known of its frames is that
// they lie within one stretch of time, which is no longer than the longest recording.
import ./calibration { Calibration }
import ./chains { Narrowed }
import ./input { Playback }
import ./times { Times, Window }

// Keeps exactly the times that share a stretch with some time of every other frame. A frame that
// has no such time keeps all of its own. Then it isn't trusted, and the others are only trusted if
// one of them is known.
pub fn narrow(playback: Playback, dials: Calibration, recording: [Size]) -> List<Narrowed> {
  claim chains.are_sound(playback, dials, result)

  longest = playback.longest_recording else panic("frames with no position were checked for this")
  offset = Window { first: 0, last: longest }  // from the start of the stretch to a frame in it
  search = Times.of(playback.search)

  // Known frames go first, as they narrow the most, and can't be the ones that are wrong.
  members = recording.sorted_by(index => playback.frames[index].known_time is none)
  var starts = search.after(offset.reversed())
  var fitting = List<Narrowed>(), outliers = List<Narrowed>()
  for index in members {
    found = dials.solve(playback.frames[index], starts.after(offset).intersection(search))
    if found.is_empty() {
      outliers.push(Narrowed { index, times: dials.solve(playback.frames[index], search), part: 0 })
    } else {
      starts = starts.intersection(found.after(offset.reversed()))
      fitting.push(Narrowed { index, times: found, part: 0 })
    }
  }

  is_trusted = outliers.is_empty() or playback.frames[members[0]].known_time is not none
  stretches = starts.after(offset)
  for edit member in fitting {
    member.times = member.times.intersection(stretches)
    member.is_trusted = is_trusted
  }

  fitting + outliers
}
