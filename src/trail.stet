// The places that the user has jumped between, as in a browser's history.

pub type Trail<T> {
  pub readonly behind: List<T> = [],  // The oldest is first.
  pub here: T,
  pub readonly ahead: List<T> = [],  // The next is last.
}

pub fn Trail.new<T>(take start: T) -> Trail<T> { Trail { here: start } }

pub fn Trail.jump<T>(edit self, take place: T) {
  claim identical(@here, old place) and @ahead.is_empty()
  claim identical(@behind, old @behind + [old @here])

  @behind.push(replace(edit @here, place))
  @ahead.clear()
}

// Returns false at the start of the trail.
pub fn Trail.go_back<T>(edit self) -> Bool {
  claim result == not (old @behind).is_empty()
  claim if result {
    identical(@behind + [@here], old @behind) and identical(@ahead, old @ahead + [old @here])
  } else {
    identical(self, old self)
  }

  previous = @behind.pop() else return false
  @ahead.push(replace(edit @here, previous))
  true
}

// Returns false at the end of the trail.
pub fn Trail.go_forward<T>(edit self) -> Bool {
  claim result == not (old @ahead).is_empty()
  claim if result {
    identical(@ahead + [@here], old @ahead) and identical(@behind, old @behind + [old @here])
  } else {
    identical(self, old self)
  }

  next = @ahead.pop() else return false
  @behind.push(replace(edit @here, next))
  true
}

pub fn Trail.size<T>(self) -> Int { @behind.size + 1 + @ahead.size }

// Every stop, from the oldest.
pub spec fn Trail.stops<T>(self) -> [T] { @behind + [@here] + @ahead.reversed() }

// Stops are counted from the oldest, so the one that's here is `behind.size`.
pub fn Trail.stop<T>(self, at: Size) -> read T {
  claim at < @size() and identical(result, @stops()[at])

  if at < @behind.size { return @behind[at] }
  if at == @behind.size { return @here }
  @ahead[@size() - 1 - at]
}

pub fn Trail.go_to<T>(edit self, stop: Size) {
  require stop < @size()

  // It arrives at that stop, and no stop is changed, lost or moved.
  claim @behind.size == stop and identical(@stops(), (old self).stops())
  claim identical(@here, (old self).stops()[stop])
  claim terminates

  while @behind.size > stop { _ = @go_back() }
  while @behind.size < stop { _ = @go_forward() }
}
