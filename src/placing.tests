import ./input { Frame }
import ./toy { Zeroed, frame, known }

fn place_toy(until: Int, take frames: List<Frame>) -> Placed {
  playback = toy.playback(until, frames)
  place(playback, chains.link_all(playback))
}

fn Placed.seconds(self) -> List<List<Int>> {
  @placements.map(placement => toy.seconds(placement.times))
}

fn Placed.concerns(self) -> Text {
  @placements.map(placement => "{placement.concern?.name else "-"}").join(" ")
}

test "a known frame settles its neighbors on both sides, and no other recording" {
  placed = place_toy(1400, [frame("a2", 806), frame("b1", 809), known("a1", 803), frame("a0", 800)])
  expect placed.seconds() == [[806], [116, 809], [803], [800]]
  expect placed.concerns() == "- - - -"
}

test "a neighbor that would fall outside the search rules a time out" {
  placed = place_toy(800, [known("a0", 0), frame("b0", 105), frame("b1", 109)])
  expect placed.seconds() == [[0], [105], [109]]
}

test "neighbors that fit in two places keep both" {
  placed = place_toy(900, [known("a0", 0), frame("b0", 105), frame("b1", 109)])
  expect placed.seconds() == [[0], [105, 798], [109, 802]]
}

test "each missing position allows one more step" {
  expect place_toy(2000, [known("a0", 0), frame("a200", 750)]).seconds() == [[0], [750]]
  expect place_toy(2000, [known("a0", 0), frame("a360", 730)]).seconds() == [[0], [730, 1423]]
}

test "a frame that was played back twice has the same time twice" {
  again = Frame { ..frame("a1", 803), id: "again" }
  expect place_toy(2000, [known("a1", 803), again]).seconds() == [[803], [803]]
}

test "a pause that's out of bounds is a break, and the part with no known frame is doubted" {
  placed = place_toy(600, [known("a0", 0), frame("a1", 3), frame("a2", 60), frame("a3", 63)])
  expect placed.seconds() == [[0], [3], [60], [63]]
  expect placed.concerns() == "- - conflict conflict"
  expect placed.breaks == [Break { after: "a1", before: "a2" }]
}

test "known frames keep their times, however far apart their positions are" {
  placed = place_toy(600, [known("a0", 0), known("a{Int.max_value()}", 3)])
  expect placed.seconds() == [[0], [3]]
  expect placed.breaks.size == 1
}

test "a frame with no solution casts doubt on the rest of its recording" {
  placed = place_toy(100, [known("a0", 0), frame("b0", 99), frame("b1", 102)])
  expect placed.seconds() == [[0], [99], []]
  expect placed.concerns() == "- conflict no_solution"
}

test "a damaged stamp is set aside, and its neighbors still narrow each other" {
  damaged = each(0..4)
  var frames = List.filled_by(4, at => frame("a{at}", 804 + 3 * at))
  frames[damaged] = frame("a{damaged}", 804 + 3 * damaged, Zeroed { eleven: 5, nine: 4 })
  frames.push(known("a4", 816))
  placed = place_toy(1400, frames)
  for at, placement in placed.placements {
    if at == damaged {
      expect placement == Placement { times: Times.empty(), concern: :stray }
    } else {
      expect toy.seconds(placement.times) == [804 + 3 * at] and placement.concern is none
    }
  }
}

test "a damaged stamp at the end of a recording is set aside too" {
  frames: List<Frame> = [known("a0", 0), frame("a1", 3), frame("a2", 6, Zeroed { eleven: 8 })]
  expect place_toy(600, frames).concerns() == "- - stray"
}
