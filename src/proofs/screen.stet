// Why each entry of the screen has a survivor behind it.
part of screen

// One of the three grades that an entry is for.
spec fn grade_at(at: Int, shift: Int) -> Int {
  opaque

  require 0 <= shift <= 10

  reversed[(at >> shift) & 31]
}

// The entry's grades hold nothing better than the survivor.
spec fn covers(rating: Scale, weight: Scale, space: Scale, survivor: Tent, at: Int) -> Bool {
  rating.grade(u64(key(survivor, :waterproofing) - 1)) < grade_at(at, 10)
    and weight.grade(u64(key(survivor, :weight) - 1)) < grade_at(at, 5)
    and space.grade(u64(key(survivor, :space) - 1)) < grade_at(at, 0)
}

// An entry is empty, or has the price of a survivor that covers it.
spec fn is_backed(
  price: u64,
  at: Int,
  rating: Scale,
  weight: Scale,
  space: Scale,
  survivors: [Tent],
) -> Bool {
  price == u64.max_value() or any survivor in survivors {
    price == key(survivor, :price) and covers(rating, weight, space, survivor, at)
  }
}

// The price is none, or is that of an entry whose grades are all as good as these.
spec fn is_found_by(price: u64, prices: [u64], rating: Int, weight: Int, space: Int) -> Bool {
  price == u64.max_value() or any at in 0..prices.size {
    price == prices[at]
      and grade_at(at, 10) <= rating
      and grade_at(at, 5) <= weight
      and grade_at(at, 0) <= space
  }
}

spec fn is_spread_from(prices: [u64], given: [u64]) -> Bool {
  prices.size == given.size and every at in 0..prices.size {
    is_found_by(prices[at], given, grade_at(at, 10), grade_at(at, 5), grade_at(at, 0))
  }
}

proof fn paths_make_place(rating: Int, weight: Int, space: Int, at: Int) {
  require 0 <= rating < grades, 0 <= weight < grades, 0 <= space < grades
  require at == (rating << 10) | (weight << 5) | space
  claim 0 <= at < places
  claim grade_at(at, 10) == reversed[rating]
    and grade_at(at, 5) == reversed[weight]
    and grade_at(at, 0) == reversed[space]
}

// Two keys take the same turns until they part, so this holds whatever the cuts are.
proof fn grades_rise(scale: Scale, low: u64, high: u64) {
  claim if low <= high { scale.grade(low) <= scale.grade(high) }
}

proof fn entry_is_for_keys(screen: Screen, weight: u64, space: u64, waterproofing: u64, at: Int) {
  (first, second, third) =
    (screen.waterproofing.path(waterproofing), screen.weight.path(weight), screen.space.path(space))

  require at == (first << 10) | (second << 5) | third

  claim every survivor in screen.survivors {
    if covers(screen.waterproofing, screen.weight, screen.space, survivor, at) {
      key(survivor, :weight) <= weight
        and key(survivor, :space) <= space
        and key(survivor, :waterproofing) <= waterproofing
    }
  } by {
    grades_rise(screen.weight, weight, u64(key(survivor, :weight) - 1))
    grades_rise(screen.space, space, u64(key(survivor, :space) - 1))
    grades_rise(screen.waterproofing, waterproofing, u64(key(survivor, :waterproofing) - 1))
  }

  paths_make_place(first, second, third, at)
}
