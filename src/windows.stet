// Sets of whole numbers, kept as sorted windows. Most of them are times, but some are ticks or
// phases.

// The numbers from `first` to `last`, including both.
pub data Window { first: Int, last: Int } where first <= last

pub fn Window.at(number: Int) -> Window { Window { first: number, last: number } }

// Returns none if `last` is before `first`.
pub fn Window.between(first: Int, last: Int) -> Window? {
  if first <= last { Window { first, last } } else { none }
}

pub spec fn Window.has(self, number: Int) -> Bool { @first <= number <= @last }

pub fn Window.overlap(self, other: Window) -> Window? {
  Window.between(max(@first, other.first), min(@last, other.last))
}

// Lengthens the window to reach `end`, unless it does already.
pub fn Window.until(self, end: Int) -> Window { Window { first: @first, last: max(@last, end) } }

pub fn Window.since(self, start: Int) -> Window {
  Window { first: min(@first, start), last: @last }
}

pub fn Window.middle(self) -> Int {
  claim @has(result)

  @last - (@last - @first) / 2
}

pub fn Window.margin(self) -> Int {
  // The middle, give or take this, is the window and at most one number more.
  claim @middle() - result == @first and @last <= @middle() + result <= @last + 1

  @middle() - @first
}

// Returns the same step, taken backward.
pub fn Window.reversed(self) -> Window { Window { first: -@last, last: -@first } }

pub type WindowSet { pub readonly windows: List<Window> = [] }
  // Windows never touch, so each one is a separate possibility.
  claim every i in 0..@windows.size {
    every j in 0..i { @windows[j].last + 1 < @windows[i].first }
  }

pub WindowSet is Equal

// Instants, or lengths of time, in microseconds.
pub type Times = WindowSet

pub spec fn WindowSet.has(self, number: Int) -> Bool {
  any window in @windows { window.has(number) }
}

pub fn WindowSet.empty() -> WindowSet {
  claim result.windows.is_empty()

  WindowSet {}
}

pub fn WindowSet.of(window: Window) -> WindowSet {
  claim result.windows == [window]

  WindowSet { windows: [window] }
}

// The windows may overlap, and be in any order.
pub fn WindowSet.of_all(take windows: List<Window>) -> WindowSet {
  claim every number: Int {
    result.has(number) == any window in old windows { window.has(number) }
  }

  windows.sort_by(window => window.first)
  var merged = WindowSet {}
  for window in windows { merged.add(window) }
  merged
}

pub fn WindowSet.is_empty(self) -> Bool { @windows.is_empty() }

// Returns the window, if there's exactly one.
pub fn WindowSet.only(self) -> Window? {
  if @windows.size == 1 { @windows[0] } else { none }
}

// Returns the window from the lowest number to the highest, if there are any.
pub fn WindowSet.hull(self) -> Window? {
  claim every number: Int {
    if @has(number) { result is some(window) and window.has(number) }
  }

  Window { first: (try @windows.first()).first, last: (try @windows.last()).last }
}

fn WindowSet.add(edit self, window: Window) {
  require if @windows.last() is some(highest) { highest.first <= window.first }
  claim every number: Int {
    @has(number) == ((old self).has(number) or window.has(number))
  }

  if @windows.last() is some(highest) and window.first <= highest.last + 1 {
    @windows[@windows.size - 1] = Window {
      first: highest.first,
      last: max(highest.last, window.last),
    }
  } else {
    @windows.push(window)
  }
}

pub fn WindowSet.union(take self, take other: WindowSet) -> WindowSet {
  claim every number: Int {
    result.has(number) == ((old self).has(number) or (old other).has(number))
  }

  if @is_empty() { other } else { WindowSet.of_all(@windows + other.windows) }
}

pub fn WindowSet.intersection(self, other: WindowSet) -> WindowSet {
  claim every number: Int { result.has(number) == (@has(number) and other.has(number)) }

  var common = WindowSet {}, mine = 0, theirs = 0
  while mine < @windows.size and theirs < other.windows.size {
    if @windows[mine].overlap(other.windows[theirs]) is some(window) { common.add(window) }
    if @windows[mine].last < other.windows[theirs].last { mine += 1 } else { theirs += 1 }
  }

  common
}

// The same for one window, which takes no longer if there are many others outside it.
pub fn WindowSet.within(self, window: Window) -> WindowSet {
  claim every number: Int { result.has(number) == (@has(number) and window.has(number)) }

  start = @windows.partition_point(each => each.last < window.first)
  end = @windows.partition_point(each => each.first <= window.last)
  WindowSet { windows: @windows[start..end] }.intersection(WindowSet.of(window))
}

// Returns the numbers that can be reached from these, by a step of any length in `step`.
pub fn WindowSet.after(self, step: Window) -> WindowSet {
  claim every start: Int, end: Int {
    if @has(start) and step.has(end - start) { result.has(end) }
  }

  claim every end: Int {
    if result.has(end) {
      any start: Int { @has(start) and step.has(end - start) }
    }
  }

  var reached = WindowSet {}
  for window in @windows {
    prove every end: Int {
      if window.first + step.first <= end <= window.last + step.last {
        any start: Int { @has(start) and step.has(end - start) }
      }
    } by {
      from = max(window.first, end - step.last)
      prove @has(from) and step.has(end - from)
    }

    reached.add(Window { first: window.first + step.first, last: window.last + step.last })
  }

  reached
}

pub fn WindowSet.reversed(self) -> WindowSet {
  claim every number: Int { result.has(number) == @has(-number) }

  WindowSet.of_all(@windows.map(window => window.reversed()))
}

pub fn WindowSet.without(self, other: WindowSet) -> WindowSet {
  claim every number: Int {
    if result.has(number) { @has(number) and not other.has(number) }
  }

  claim result.is_empty()
    or (@has(result.windows[0].first) and not other.has(result.windows[0].first))

  lowest = @windows.first() else return WindowSet {}
  var outside = WindowSet {}, first = lowest.first
  for at, window in other.windows {
    invariant every number: Int {
      if outside.has(number) { not other.has(number) }
    }

    invariant every done in other.windows[..at] { done.last < first }

    if Window.between(first, window.first - 1) is some(hole) { outside.add(hole) }
    first = max(first, window.last + 1)
  }

  if Window.between(first, @windows[@windows.size - 1].last) is some(rest) { outside.add(rest) }
  @intersection(outside)
}

// Like `after`, for steps of any length in `steps`.
pub fn WindowSet.after_any(self, steps: WindowSet) -> WindowSet {
  WindowSet.of_all(steps.windows.flat_map(step => @after(step).windows))
}

// Keeps the whole of each window that shares a number with `other`.
pub fn WindowSet.touching(self, other: WindowSet) -> WindowSet {
  WindowSet.of_all(@windows.filter(window => {
    at = other.windows.partition_point(each => each.last < window.first)
    other.windows.get(at) is some(next) and next.first <= window.last
  }))
}
