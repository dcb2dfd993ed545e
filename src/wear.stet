// Keeps track of how far each spot along the rope has been sawn through.

import ./spool { Length }

// Wear is kept for each stretch of rope of this many millimeters, which is about how much of a rope
// lies on an edge at once.
export const spot_length = 50

pub data WornSpot {
  // It runs from this mark for `spot_length`.
  mark: Int,
  // The share of the rope's strength that's gone there, which is more than 0 and at most 1.
  wear: F64,
}

// `worst` is the most wear that any spot has.
pub type Wear { spots: List<F64>, pub readonly worst: F64 = 0.0 }

pub fn Wear.new(length: Length) -> Wear {
  Wear { spots: List.filled(length / spot_length + 1, 0.0) }
}

fn spot_at(mark: F64) -> Int {
  (mark / F64(spot_length)).to_int() else panic("a mark is finite")
}

// Wears the rope between two marks, which has slid over a corner, by `rate` for each millimeter.
pub fn Wear.saw(edit self, from: F64, to: F64, rate: F64) {
  (low, high) = (min(from, to), max(from, to))
  for spot in spot_at(low)..=spot_at(high) {
    slid = min(high, F64((spot + 1) * spot_length)) - max(low, F64(spot * spot_length))
    if slid > 0.0 { @spots[spot] = min(@spots[spot] + slid * rate, 1.0) }
    @worst = max(@worst, @spots[spot])
  }
}

// Returns the mark and the wear of the weakest place between two marks. If there's no wear there,
// that's the middle.
pub fn Wear.weakest(self, from: F64, to: F64) -> (F64, F64) {
  var mark = (from + to) / 2.0, wear = 0.0
  for spot in spot_at(from)..=spot_at(to) {
    if @spots[spot] > wear {
      (mark, wear) = (((F64(spot) + 0.5) * F64(spot_length)).clamp(from, to), @spots[spot])
    }
  }

  (mark, wear)
}

// Forgets the spots that have no rope left. What's left is all of it up to the mark `end`, and a
// piece beyond that between two marks, which may be the same.
pub fn Wear.keep(edit self, end: Length, from: F64, to: F64) {
  claim @is_like(old self, end)

  for spot in end.ceil_div(spot_length)..@spots.size {
    (low, high) = (F64(spot * spot_length), F64((spot + 1) * spot_length))
    if max(low, from) >= min(high, to) { @spots[spot] = 0.0 }
  }

  @worst = @spots.max() else panic("there's always a spot")
}

// Says that every spot with any rope before the mark `end` is worn just as it is in another.
pub spec fn Wear.is_like(self, other: Wear, end: Int) -> Bool {
  @spots.size == other.spots.size and every spot, wear in @spots {
    if spot * spot_length < end { identical(wear, other.spots[spot]) }
  }
}

pub fn Wear.worn_spots(self) -> List<WornSpot> {
  var worn = List<WornSpot>()
  for spot, wear in @spots {
    if wear > 0.0 { worn.push(WornSpot { mark: spot * spot_length, wear }) }
  }

  worn
}
