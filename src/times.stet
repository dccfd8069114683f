// Sets of times, kept as sorted windows. A time is a whole number of microseconds.

// The times from `first` to `last`, including both.
pub data Window { first: Int, last: Int } where first <= last

pub fn Window.at(time: Int) -> Window { Window { first: time, last: time } }

// Returns none if `last` is before `first`.
pub fn Window.between(first: Int, last: Int) -> Window? {
  if first <= last { Window { first, last } } else { none }
}

pub spec fn Window.has(self, time: Int) -> Bool { @first <= time <= @last }

pub fn Window.overlap(self, other: Window) -> Window? {
  Window.between(max(@first, other.first), min(@last, other.last))
}

// Lengthens the window to reach `end`, unless it does already.
pub fn Window.until(self, end: Int) -> Window { Window { first: @first, last: max(@last, end) } }

pub fn Window.since(self, start: Int) -> Window {
  Window { first: min(@first, start), last: @last }
}

pub fn Window.middle(self) -> Int {
  claim @has(result)

  @last - (@last - @first) / 2
}

pub fn Window.margin(self) -> Int {
  // The middle, give or take this, is the window and at most one microsecond more.
  claim @middle() - result == @first and @last <= @middle() + result <= @last + 1

  @middle() - @first
}

// Returns the same step, taken backward.
pub fn Window.reversed(self) -> Window { Window { first: -@last, last: -@first } }

pub type Times { pub readonly windows: List<Window> = [] }
  // Windows never touch, so each one is a separate possibility.
  claim every i in 0..@windows.size {
    every j in 0..i { @windows[j].last + 1 < @windows[i].first }
  }

pub Times is Equal

pub spec fn Times.has(self, time: Int) -> Bool {
  any window in @windows { window.has(time) }
}

pub fn Times.empty() -> Times {
  claim result.windows.is_empty()

  Times {}
}

pub fn Times.of(window: Window) -> Times {
  claim result.windows == [window]

  Times { windows: [window] }
}

// The windows may overlap, and be in any order.
pub fn Times.of_all(take windows: List<Window>) -> Times {
  claim every time: Int {
    result.has(time) == any window in old windows { window.has(time) }
  }

  windows.sort_by(window => window.first)
  var times = Times {}
  for window in windows { times.add(window) }
  times
}

pub fn Times.is_empty(self) -> Bool { @windows.is_empty() }

// Returns the window, if there's exactly one.
pub fn Times.only(self) -> Window? {
  if @windows.size == 1 { @windows[0] } else { none }
}

// Returns the window from the earliest time to the latest, if there are any.
pub fn Times.hull(self) -> Window? {
  claim every time: Int {
    if @has(time) { result is some(window) and window.has(time) }
  }

  Window { first: (try @windows.first()).first, last: (try @windows.last()).last }
}

fn Times.add(edit self, window: Window) {
  require if @windows.last() is some(latest) { latest.first <= window.first }
  claim every time: Int { @has(time) == ((old self).has(time) or window.has(time)) }

  if @windows.last() is some(latest) and window.first <= latest.last + 1 {
    @windows[@windows.size - 1] = Window {
      first: latest.first,
      last: max(latest.last, window.last),
    }
  } else {
    @windows.push(window)
  }
}

pub fn Times.union(take self, take other: Times) -> Times {
  claim every time: Int {
    result.has(time) == ((old self).has(time) or (old other).has(time))
  }

  if @is_empty() { other } else { Times.of_all(@windows + other.windows) }
}

pub fn Times.intersection(self, other: Times) -> Times {
  claim every time: Int { result.has(time) == (@has(time) and other.has(time)) }

  var shared_times = Times {}, mine = 0, theirs = 0
  while mine < @windows.size and theirs < other.windows.size {
    if @windows[mine].overlap(other.windows[theirs]) is some(window) { shared_times.add(window) }
    if @windows[mine].last < other.windows[theirs].last { mine += 1 } else { theirs += 1 }
  }

  shared_times
}

// The same for one window, which takes no longer if there are many others outside it.
pub fn Times.within(self, window: Window) -> Times {
  claim every time: Int { result.has(time) == (@has(time) and window.has(time)) }

  start = @windows.partition_point(each => each.last < window.first)
  end = @windows.partition_point(each => each.first <= window.last)
  Times { windows: @windows[start..end] }.intersection(Times.of(window))
}

// Returns the times that can be reached from these, by a step of any length in `step`.
pub fn Times.after(self, step: Window) -> Times {
  claim every start: Int, end: Int {
    if @has(start) and step.has(end - start) { result.has(end) }
  }

  claim every end: Int {
    if result.has(end) {
      any start: Int { @has(start) and step.has(end - start) }
    }
  }

  var reached = Times {}
  for window in @windows {
    prove every end: Int {
      if window.first + step.first <= end <= window.last + step.last {
        any start: Int { @has(start) and step.has(end - start) }
      }
    } by {
      from = max(window.first, end - step.last)
      prove @has(from) and step.has(end - from)
    }

    reached.add(Window { first: window.first + step.first, last: window.last + step.last })
  }

  reached
}

pub fn Times.reversed(self) -> Times {
  claim every time: Int { result.has(time) == @has(-time) }

  Times.of_all(@windows.map(window => window.reversed()))
}

pub fn Times.without(self, other: Times) -> Times {
  claim every time: Int {
    if result.has(time) { @has(time) and not other.has(time) }
  }

  claim result.is_empty()
    or (@has(result.windows[0].first) and not other.has(result.windows[0].first))

  lowest = @windows.first() else return Times {}
  var outside = Times {}, first = lowest.first
  for at, window in other.windows {
    invariant every time: Int {
      if outside.has(time) { not other.has(time) }
    }

    invariant every done in other.windows[..at] { done.last < first }

    if Window.between(first, window.first - 1) is some(hole) { outside.add(hole) }
    first = max(first, window.last + 1)
  }

  if Window.between(first, @windows[@windows.size - 1].last) is some(rest) { outside.add(rest) }
  @intersection(outside)
}

// Like `after`, for steps of any length in `steps`.
pub fn Times.after_any(self, steps: Times) -> Times {
  Times.of_all(steps.windows.flat_map(step => @after(step).windows))
}

// Keeps the whole of each window that shares a time with `other`.
pub fn Times.touching(self, other: Times) -> Times {
  Times.of_all(@windows.filter(window => {
    at = other.windows.partition_point(each => each.last < window.first)
    other.windows.get(at) is some(next) and next.first <= window.last
  }))
}
