import random
import ./missions
import ./report

// Reads the text as any other program would, and not by the types that wrote it.
fn microseconds(node: json.Node) -> Int { node.decimal(Int.min_value(), Int.max_value(), 6) }

test "the JSON lists each frame once, under its status, with all of its times" (seed: u64) {
  var rng = random.new(seed)
  playback = missions.troubled(edit rng)
  found = report.unwrap(playback)
  document = json.parse(render(found))
  var listed = List<Text>()
  for (section, statuses) in [
    ("timeline", "known solved doubtful"),
    ("ambiguous", "ambiguous"),
    ("unplaced", "unplaced"),
  ] {
    expected = found.entries.filter(entry => statuses.contains(entry.status().name))
    var at = 0
    for row in document.at(section).items() {
      entry = expected[at]
      listed.push(row.at("frame").text())
      expect listed.last() == entry.frame.id and row.at("status").text() == entry.status().name
      windows = row.at("times").list(f: time => Window {
        first: microseconds(time.at("earliest")),
        last: microseconds(time.at("latest")),
      })

      expect windows == entry.times.windows
      at += 1
    }
  }

  expect listed.sorted() == playback.frames.map(frame => frame.id).sorted()
}
