// Which rectangles lie in a direction from another, and which of them is the best to move to.

pub type Direction = left | right | up | down

// x grows to the right, and y downward. The units can be anything, such as cells or pixels.
pub data Rect { x: Int, y: Int, width: Size, height: Size }

// The part of one axis that a rectangle covers. With i128s, no rectangle can overflow a score.
data Span { start: i128, end: i128 }

// Flipped for left and up, so that further in the direction is always greater.
fn Rect.along(self, direction: Direction) -> Span {
  match direction {
    :right => @horizontal()
    :down => @vertical()
    :left => @horizontal().flipped()
    :up => @vertical().flipped()
  }
}

fn Rect.across(self, direction: Direction) -> Span {
  match direction {
    :left | :right => @vertical()
    :up | :down => @horizontal()
  }
}

fn Rect.horizontal(self) -> Span { Span { start: @x, end: i128(@x) + @width } }

fn Rect.vertical(self) -> Span { Span { start: @y, end: i128(@y) + @height } }

fn Span.flipped(self) -> Span { Span { start: -@end, end: -@start } }

fn Span.gap(self, other: Span) -> i128 { max(0, max(other.start - @end, @start - other.end)) }

// Whether part of `to` would be hit by sliding `from` along the direction.
fn is_in_line(from: Rect, to: Rect, direction: Direction) -> Bool {
  a = from.across(direction)
  b = to.across(direction)
  a == b or (a.start < b.end and b.start < a.end)
}

// Whether `to` lies in the direction. It has to be wholly past `from`, so that an indented field
// isn't to the right of the one above it. But if they're in line they may overlap, as fanned cards
// do, so long as both of its edges are further on.
pub fn is_ahead(from: Rect, to: Rect, direction: Direction) -> Bool {
  claim result == lies_toward(from, to, direction)
  claim if result { advances(from, to, direction) }

  a = from.along(direction)
  b = to.along(direction)
  is_past = b.start >= a.end and b.end > a.start
  is_past or (is_in_line(from, to, direction) and b.start > a.start and b.end > a.end)
}

// The way that an arrow is going, from the rectangle of the focused item.
pub data Heading { origin: Rect, direction: Direction, is_wrapping: Bool }

// A wrap starts from so far back that every rectangle lies ahead. That would add the same distance
// to every score, so the origin can stay where it is.
pub fn Heading.can_reach(self, rect: Rect?) -> Bool {
  rect is some(to) and (@is_wrapping or is_ahead(@origin, to, @direction))
}

// Lower is better, and each field only settles a tie in those before it.
pub data Score { is_off_line: Bool, distance: i128, center_offset: i128 }

pub Score is Ordered

// A sideways gap counts double, so that the focus tends to keep to its row or column. The gap
// ahead is negative for an overlap, which puts overlapping rectangles in order too.
pub fn score(from: Rect, to: Rect, direction: Direction) -> Score {
  a = from.across(direction)
  b = to.across(direction)
  Score {
    is_off_line: not is_in_line(from, to, direction),
    distance: to.along(direction).start - from.along(direction).end + 2 * a.gap(b),
    center_offset: ((b.start + b.end) - (a.start + a.end)).abs(),
  }
}

// The rule for is_ahead, in the screen's own coordinates.
pub spec fn lies_toward(from: Rect, to: Rect, direction: Direction) -> Bool {
  shares_rows = overlaps(from.y, from.height, to.y, to.height)
  shares_columns = overlaps(from.x, from.width, to.x, to.width)
  match direction {
    :right => follows(from.x, from.width, to.x, to.width, shares_rows)
    :left => follows(to.x, to.width, from.x, from.width, shares_rows)
    :down => follows(from.y, from.height, to.y, to.height, shares_columns)
    :up => follows(to.y, to.height, from.y, from.height, shares_columns)
  }
}

spec fn overlaps(a: Int, a_size: Int, b: Int, b_size: Int) -> Bool {
  (a == b and a_size == b_size) or (a < b + b_size and b < a + a_size)
}

spec fn follows(from: Int, from_size: Int, to: Int, to_size: Int, is_lined_up: Bool) -> Bool {
  (to >= from + from_size and to + to_size > from)
    or (is_lined_up and to > from and to + to_size > from + from_size)
}

// Going from one to the other takes the center that way, and neither edge the opposite way.
pub spec fn advances(from: Rect, to: Rect, direction: Direction) -> Bool {
  match direction {
    :right => is_further(from.x, from.width, to.x, to.width)
    :left => is_further(to.x, to.width, from.x, from.width)
    :down => is_further(from.y, from.height, to.y, to.height)
    :up => is_further(to.y, to.height, from.y, from.height)
  }
}

spec fn is_further(from: Int, from_size: Int, to: Int, to_size: Int) -> Bool {
  to >= from and to + to_size >= from + from_size and 2 * to + to_size > 2 * from + from_size
}
