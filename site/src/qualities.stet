// The things that a crow can be told she is, and where each one sits on the ladder.
import json { Json }

pub type Theme = looks | voice | wits | spirit

// `across` is a quality's place along its rung. `is_true` is whether she really is so, which the
// fox knows and she doesn't. The qualities on rung 0 are those that she has already seen proved.
pub table Quality | rung: Int | across: Int | theme: Theme | is_true: Bool {
  inky            | 0         | 0           | :looks       | true
  loud            | 0         | 2           | :voice       | true
  sharp_eyed      | 0         | 4           | :wits        | true
  hardy           | 0         | 6           | :spirit      | true
  glossy          | 1         | 0           | :looks       | true
  well_spoken     | 1         | 2           | :voice       | true
  careful         | 1         | 4           | :wits        | true
  daring          | 1         | 6           | :spirit      | true
  dainty          | 2         | 0           | :looks       | false
  merry           | 2         | 2           | :voice       | true
  clever          | 2         | 4           | :wits        | true
  mighty          | 2         | 6           | :spirit      | false
  graceful        | 3         | 0           | :looks       | false
  eloquent        | 3         | 2           | :voice       | true
  solemn          | 3         | 4           | :wits        | false
  generous        | 3         | 6           | :spirit      | true
  regal           | 4         | 0           | :looks       | false
  musical         | 4         | 2           | :voice       | false
  wise            | 4         | 4           | :wits        | true
  humble          | 4         | 6           | :spirit      | false
  radiant         | 5         | 2           | :looks       | false
  inspired        | 5         | 4           | :wits        | true
  singer          | 6         | 3           | :voice       | false
}

pub Quality is Json

// The higher rungs are farther apart.
pub table height_of(rung: Int) -> Int {
  ..=0 => 0
  1    => 2
  2    => 4
  3    => 7
  4    => 10
  5    => 14
  else => 17
}

// How far it is from one quality to another, up or down and then along.
pub fn Quality.distance_to(self, other: Quality) -> Int {
  claim result >= 0 and (result == 0) == (self == other)

  (height_of(@rung) - height_of(other.rung)).abs() + (@across - other.across).abs()
}

// Neighbors are side by side, one above the other, or corner to corner.
pub fn Quality.is_next_to(self, other: Quality) -> Bool {
  self != other and (@rung - other.rung).abs() <= 1 and (@across - other.across).abs() <= 2
}

pub table opposite_of(quality: Quality) -> Quality? {
  :careful => :daring
  :daring  => :careful
  :dainty  => :mighty
  :mighty  => :dainty
  :merry   => :solemn
  :solemn  => :merry
  :regal   => :humble
  :humble  => :regal
  else     => none
}

// It makes no difference which of two qualities is named first.
pub proof fn goes_both_ways(a: Quality, b: Quality) {
  claim a.distance_to(b) == b.distance_to(a)
  claim a.is_next_to(b) == b.is_next_to(a)
  claim (opposite_of(a) == b) == (opposite_of(b) == a)
}

// No two neighbors are more than 6 apart, and whatever is within 3 is a neighbor.
pub proof fn neighbors_are_close(a: Quality, b: Quality) {
  claim if a.is_next_to(b) { 2 <= a.distance_to(b) <= 6 } else { a == b or a.distance_to(b) > 3 }
}

// Every quality can be climbed to from the rung below it.
claim every quality: Quality {
  quality.rung == 0
    or any lower: Quality { lower.rung == quality.rung - 1 and lower.is_next_to(quality) }
}
