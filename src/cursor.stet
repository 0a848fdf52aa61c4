// Moving through the rows of a list, and choosing which of them show.

pub type Motion = by(rows: Int) | first | last

// Returns the position after a motion, which stops at either end of the list.
pub fn moved(position: Size, count: Size, motion: Motion) -> Size {
  claim result < count or result == 0

  last = max(count - 1, 0)
  match motion {
    :by(rows) => (position + rows).clamp(0, last)
    :first => 0
    :last => last
  }
}

// Returns the first row to show, so that the cursor is as near the middle as the list allows. Since
// there's no scroll position to remember, the same cursor always gives the same screen.
pub fn first_shown(position: Size, count: Size, height: Size) -> Size {
  claim if position < count and height > 0 { result <= position < result + height }

  (position - height / 2).clamp(0, max(count - height, 0))
}

expect moved(1, 5, :by(-3)) == 0 and moved(1, 5, :by(2)) == 3 and moved(1, 5, :by(9)) == 4
expect moved(0, 0, :last) == 0 and moved(2, 5, :last) == 4 and moved(2, 5, :first) == 0
expect first_shown(2, 99, 9) == 0 and first_shown(50, 99, 9) == 46 and first_shown(98, 99, 9) == 90
