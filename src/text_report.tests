import random
import ./input { Frame }
import ./missions
import ./report
import ./toy

// What a reader sees of one frame. Each time is a middle and a margin.
data Seen { section: Text, id: Text, status: Text, times: List<(Int, Int)> }

fn microseconds(word: Str) -> Int { word.replace(".", "").to_int() else panic("not a time") }

fn read_frames(text: Str) -> List<Seen> {
  var seen = List<Seen>()
  for paragraph in text.split_text("\n\n").list()[1..4] {
    [section, _header, ..] = paragraph.lines() else continue
    for line in paragraph.lines()[2..] {
      words = line.words().list()
      if section == "Unplaced" {
        seen.push(Seen { section, id: words[0], status: words[3].trim_suffix(":"), times: [] })
      } else if words[0] == "or" {
        seen[seen.size - 1].times.push((microseconds(words[1]), microseconds(words[2])))
      } else {
        time = (microseconds(words[0]), microseconds(words[1]))
        seen.push(Seen { section, id: words[2], status: words[5].trim_suffix(":"), times: [time] })
      }
    }
  }

  seen
}

test "the text names each frame once, under its status, with all of its times" (seed: u64) {
  var rng = random.new(seed)
  playback = missions.troubled(edit rng)
  found = report.unwrap(playback)
  all_seen = read_frames(render(found))
  expect all_seen.map(seen => seen.id).sorted() == playback.frames.map(frame => frame.id).sorted()
  for seen in all_seen {
    entry = found.entries.first_where(entry => entry.frame.id == seen.id) else panic("it's listed")
    windows = entry.times.windows
    expect seen.status == entry.status().name and seen.times.size == windows.size
    expect seen.section == match windows.size {
      0 => "Unplaced"
      1 => "Timeline"
      else => "Ambiguous"
    }

    for at, (middle, margin) in seen.times {
      expect middle - margin == windows[at].first and 0 <= middle + margin - windows[at].last <= 1
    }
  }

  in_timeline = all_seen.filter(seen => seen.section == "Timeline")
  expect in_timeline.map(seen => seen.times[0].0).is_sorted()
}

test "a frame's id can't forge another frame's row" {
  forger = Frame { ..toy.frame("b0", 50), id: "b0\n1.000000  0.000000  c0  c  0  solved" }
  text = render(report.unwrap(toy.playback(99, [toy.known("a0", 0), forger])))
  expect read_frames(text).size == 2
}
