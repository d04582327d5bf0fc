// What it means for one tent to beat another.

// Amounts are exact, so two that differ are never taken for a tie. Any unit will do.
pub type Decimal6 = Decimal(6)
pub type Amount = Decimal6 where it >= 0

pub data Tent { price: Amount, weight: Amount, space: Amount, waterproofing: Amount }

pub table Measure | more_is_better: Bool {
  price           | false
  weight          | false
  space           | true
  waterproofing   | true
}

pub fn Measure.is_worse(self, amount: Amount, other: Amount) -> Bool {
  if @more_is_better { amount < other } else { amount > other }
}

pub fn Tent.amount(self, measure: Measure) -> Amount {
  match measure {
    :price => @price
    :weight => @weight
    :space => @space
    :waterproofing => @waterproofing
  }
}

// Puts every measure on a scale where less is better.
pub fn Tent.penalty(self, measure: Measure) -> Int {
  units = @amount(measure).units
  if measure.more_is_better { -units } else { units }
}

// A tent's penalties, in the order of `Measure.all`.
pub type Point = [Int; 4]

pub fn Tent.point(self) -> Point {
  [@penalty(:price), @penalty(:weight), @penalty(:space), @penalty(:waterproofing)]
}

pub fn of_point(point: Point) -> Tent {
  Tent {
    price: Decimal6.units(point[0]),
    weight: Decimal6.units(point[1]),
    space: Decimal6.units(-point[2]),
    waterproofing: Decimal6.units(-point[3]),
  }
}

pub fn Tent.beats(self, other: Tent) -> Bool {
  claim result
    == ((@price <= other.price
        and @weight <= other.weight
        and @space >= other.space
        and @waterproofing >= other.waterproofing)
      and (@price < other.price
        or @weight < other.weight
        or @space > other.space
        or @waterproofing > other.waterproofing))

  self != other and @is_as_good_as(other)
}

pub fn Tent.is_as_good_as(self, other: Tent) -> Bool {
  Measure.all.all(measure => @penalty(measure) <= other.penalty(measure))
}

// Two tents can't knock each other off the list, and a tent can't knock out its twin.
pub proof fn beating_goes_one_way(a: Tent, b: Tent) {
  claim not (a.beats(b) and b.beats(a))
  claim if a == b { not a.beats(b) }
}

// It's safe to forget a beaten tent, since its winner beats all that it would have.
pub proof fn beating_carries_over(a: Tent, b: Tent, c: Tent) {
  claim if a.beats(b) and b.beats(c) { a.beats(c) }
}

pub spec fn is_as_good(a: Point, b: Point) -> Bool {
  a[0] <= b[0] and a[1] <= b[1] and a[2] <= b[2] and a[3] <= b[3]
}

pub spec fn dominates(a: Point, b: Point) -> Bool { is_as_good(a, b) and not is_as_good(b, a) }

// The sifting compares points, and that comes to the same as comparing their tents.
pub proof fn points_compare_as_tents(a: Tent, b: Tent) {
  claim dominates(a.point(), b.point()) == a.beats(b)
  claim (a.point() == b.point()) == (a == b)
  claim of_point(a.point()) == a
}
