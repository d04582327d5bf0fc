// A coarse table of the survivors, which shows in one lookup that most listings are beaten. It
// never rejects one that no survivor beats, but it passes some that are.
//
// Weight, space and waterproofing are each cut into grades. For each three grades, the table has
// the lowest price of a survivor that's as good as the best that those grades can hold.
import ./keys
import ./tent { Measure, Tent }

part proofs/screen

const grades = 32
const places = grades * grades * grades

// A key's grade is the number of cuts that it has reached. So grade 0 has no best, and no survivor
// covers it. The cuts are the levels of a search tree, in which a key's path has a bit for each
// turn, from the lowest. That's its grade with the bits reversed, and takes the fewest
// instructions.
type Scale { root: u64, middle: [[u64; 8]; 3], last: [u64; 16] }

// `lowest_prices` is indexed by paths. Only proofs can see the survivors that it was made from.
pub type Screen {
  weight: Scale,
  space: Scale,
  waterproofing: Scale,
  lowest_prices: Box<[u64; places]>,
  pub readonly survivors: ProofOnly<List<Tent>>,
}
  claim every at in 0..places {
    is_backed(@lowest_prices.value[at], at, @waterproofing, @weight, @space, @survivors)
  }

pub fn Screen.new(survivors: [Tent]) -> Screen {
  claim result.survivors == survivors

  (weights, spaces) = (cuts(survivors, :weight), cuts(survivors, :space))
  ratings = cuts(survivors, :waterproofing)
  var screen = Screen {
    weight: Scale(weights),
    space: Scale(spaces),
    waterproofing: Scale(ratings),
    lowest_prices: Box.of([u64.max_value(); places]),
    survivors: proof_only(survivors),
  }

  for survivor in survivors {
    // These are the first grades that hold nothing better than the survivor.
    rating = screen.waterproofing.grade(key(survivor, :waterproofing) - 1) + 1
    weight = screen.weight.grade(key(survivor, :weight) - 1) + 1
    space = screen.space.grade(key(survivor, :space) - 1) + 1
    if rating <= ratings.size and weight <= weights.size and space <= spaces.size {
      edit lowest = screen.lowest_prices.value[place(rating, weight, space)]
      lowest = min(lowest, key(survivor, :price))
    }
  }

  spread(edit screen.lowest_prices.value, ratings.size, weights.size, spaces.size)
  screen
}

// The arguments are keys.
pub inline fn Screen.rejects(
  self,
  price: u64,
  weight: u64,
  space: u64,
  waterproofing: u64,
) -> Bool {
  claim if result { @has_lower_keys(price, weight, space, waterproofing) }

  at = (@waterproofing.path(waterproofing) << 10) | (@weight.path(weight) << 5) | @space.path(space)
  proof entry_is_for_keys(self, weight, space, waterproofing, at)
  @lowest_prices.value[at] < price
}

pub spec fn Screen.has_lower_keys(
  self,
  price: u64,
  weight: u64,
  space: u64,
  waterproofing: u64,
) -> Bool {
  any survivor in @survivors {
    key(survivor, :price) < price
      and key(survivor, :weight) <= weight
      and key(survivor, :space) <= space
      and key(survivor, :waterproofing) <= waterproofing
  }
}

// Whether four cells are all valid numbers, and make a tent that a survivor beats.
pub spec fn Screen.is_right_to_reject(
  self,
  price: [u8],
  weight: [u8],
  space: [u8],
  waterproofing: [u8],
) -> Bool {
  keys.amount_in(price) is some(a)
    and keys.amount_in(weight) is some(b)
    and keys.amount_in(space) is some(c)
    and keys.amount_in(waterproofing) is some(d)
    and any survivor in @survivors {
      survivor.beats(Tent { price: a, weight: b, space: c, waterproofing: d })
    }
}

// Rejecting a row by its keys never loses a tent that might stand, or hides a mistyped number.
pub proof fn rejects_only_valid_losers(
  screen: Screen,
  found: [u64; 4],
  price: [u8],
  weight: [u8],
  space: [u8],
  waterproofing: [u8],
) {
  require screen.has_lower_keys(found[0], found[1], found[2], found[3])
  require keys.is_key_or_unread(found[0], price, :price)
  require keys.is_key_or_unread(found[1], weight, :weight)
  require keys.is_key_or_unread(found[2], space, :space)
  require keys.is_key_or_unread(found[3], waterproofing, :waterproofing)
  claim screen.is_right_to_reject(price, weight, space, waterproofing)
}

fn key(survivor: Tent, measure: Measure) -> u64 {
  keys.of_amount(survivor.amount(measure), measure)
}

fn place(rating: Int, weight: Int, space: Int) -> Int {
  require 0 <= rating < grades, 0 <= weight < grades, 0 <= space < grades
  claim 0 <= result < places
  claim grade_at(result, 10) == rating
    and grade_at(result, 5) == weight
    and grade_at(result, 0) == space

  (reversed[rating] << 10) | (reversed[weight] << 5) | reversed[space]
}

// Turns a grade into a path, or a path into a grade.
const reversed: List<Int> = List.filled_by(grades, n => Int(u8(n).reverse_bits() >> 3))

// Gives each entry the lowest price of any whose grades are all as good.
fn spread(edit prices: [u64], last_rating: Size, last_weight: Size, last_space: Size) {
  claim is_spread_from(prices, old prices)

  for rating in 1..=last_rating {
    for weight in 1..=last_weight {
      var lowest = u64.max_value()
      for space in 1..=last_space {
        invariant is_spread_from(prices, old prices)
        invariant is_found_by(lowest, old prices, rating, weight, space)

        at = place(rating, weight, space)
        lowest = min(lowest, prices[at])
        lighter = prices[place(rating, weight - 1, space)]
        drier = prices[place(rating - 1, weight, space)]
        prices[at] = min(lowest, min(lighter, drier))
      }
    }
  }
}

// Keys that are spread evenly through a sample of the survivors' own, in rising order.
fn cuts(survivors: [Tent], measure: Measure) -> List<u64> {
  var sample = List<u64>()
  for at in 0..survivors.size by 1 + survivors.size / 256 {
    sample.push(key(survivors[at], measure))
  }

  sample.sort()
  sample.dedup()

  count = min(sample.size, grades - 1)
  List.filled_by(count, n => sample[n * sample.size / count])
}

fn Scale.new(rising: [u64]) -> Scale {
  Scale {
    root: level<1>(rising, 0)[0],
    middle: [level<8>(rising, 1), level<8>(rising, 2), level<8>(rising, 3)],
    last: level<16>(rising, 4),
  }
}

// No key reaches the cuts that are left over.
fn level<n>(rising: [u64], depth: Int) -> [u64; n] {
  var row = [u64.max_value(); n]
  for path in 0..1 << depth {
    if rising.get(reversed[path + (1 << depth)] - 1) is some(cut) { row[path] = cut }
  }

  row
}

inline fn Scale.path(self, key: u64) -> Int {
  first = Int(key >= @root)
  second = if key >= @middle[0][first] { first + 2 } else { first }
  third = if key >= @middle[1][second] { second + 4 } else { second }
  fourth = if key >= @middle[2][third] { third + 8 } else { third }
  if key >= @last[fourth] { fourth + 16 } else { fourth }
}

fn Scale.grade(self, key: u64) -> Int { reversed[@path(key)] }
