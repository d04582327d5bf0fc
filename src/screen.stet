// A coarse table of the survivors, which shows in one lookup that most listings are beaten. It
// never rejects one that no survivor beats, but it passes some that are.
//
// Weight, space and waterproofing are each cut into grades. For each three grades, the table has
// the lowest price of a survivor that's as good as the best that those grades can hold.
import ./keys
import ./tent { Measure, Tent }

const grades = 32

// A key's grade is the number of cuts that it has reached. So grade 0 has no best, and no survivor
// covers it. The cuts are the levels of a search tree, in which a key's path has a bit for each
// turn, from the lowest. That's its grade with the bits reversed, and takes the fewest
// instructions.
type Scale { root: u64, middle: [[u64; 8]; 3], last: [u64; 16] }

// `lowest_prices` is indexed by paths.
pub type Screen {
  weight: Scale,
  space: Scale,
  waterproofing: Scale,
  lowest_prices: Box<[u64; grades * grades * grades]>,
}

pub fn Screen.new(survivors: [Tent]) -> Screen {
  (weights, spaces) = (cuts(survivors, :weight), cuts(survivors, :space))
  ratings = cuts(survivors, :waterproofing)
  var screen = Screen {
    weight: Scale(weights),
    space: Scale(spaces),
    waterproofing: Scale(ratings),
    lowest_prices: Box.of([u64.max_value(); grades * grades * grades]),
  }

  for survivor in survivors {
    // These are the first grades that hold nothing better than the survivor.
    rating = screen.waterproofing.grade(key(survivor, :waterproofing) - 1) + 1
    weight = screen.weight.grade(key(survivor, :weight) - 1) + 1
    space = screen.space.grade(key(survivor, :space) - 1) + 1
    if rating <= ratings.size and weight <= weights.size and space <= spaces.size {
      edit lowest = screen.lowest_prices.value[place(rating, weight, space)]
      lowest = min(lowest, key(survivor, :price))
    }
  }

  spread(edit screen.lowest_prices.value, ratings.size, weights.size, spaces.size)
  screen
}

// The arguments are keys.
pub inline fn Screen.rejects(
  self,
  price: u64,
  weight: u64,
  space: u64,
  waterproofing: u64,
) -> Bool {
  at = (@waterproofing.path(waterproofing) << 10) | (@weight.path(weight) << 5) | @space.path(space)
  @lowest_prices.value[at] < price
}

fn key(survivor: Tent, measure: Measure) -> u64 {
  keys.of_amount(survivor.amount(measure), measure)
}

fn place(rating: Int, weight: Int, space: Int) -> Int {
  (reversed[rating] << 10) | (reversed[weight] << 5) | reversed[space]
}

// Turns a grade into a path, or a path into a grade.
const reversed: List<Int> = List.filled_by(grades, n => Int(u8(n).reverse_bits() >> 3))

// Gives each entry the lowest price of any whose grades are all as good.
fn spread(edit prices: [u64], last_rating: Size, last_weight: Size, last_space: Size) {
  for rating in 1..=last_rating {
    for weight in 1..=last_weight {
      var lowest = u64.max_value()
      for space in 1..=last_space {
        at = place(rating, weight, space)
        lowest = min(lowest, prices[at])
        lighter = prices[place(rating, weight - 1, space)]
        drier = prices[place(rating - 1, weight, space)]
        prices[at] = min(lowest, min(lighter, drier))
      }
    }
  }
}

// Keys that are spread evenly through a sample of the survivors' own, in rising order.
fn cuts(survivors: [Tent], measure: Measure) -> List<u64> {
  var sample = List<u64>()
  for at in 0..survivors.size by 1 + survivors.size / 256 {
    sample.push(key(survivors[at], measure))
  }

  sample.sort()
  sample.dedup()

  count = min(sample.size, grades - 1)
  List.filled_by(count, n => sample[n * sample.size / count])
}

fn Scale.new(rising: [u64]) -> Scale {
  Scale {
    root: level<1>(rising, 0)[0],
    middle: [level<8>(rising, 1), level<8>(rising, 2), level<8>(rising, 3)],
    last: level<16>(rising, 4),
  }
}

// No key reaches the cuts that are left over.
fn level<n>(rising: [u64], depth: Int) -> [u64; n] {
  var row = [u64.max_value(); n]
  for path in 0..1 << depth {
    if rising.get(reversed[path + (1 << depth)] - 1) is some(cut) { row[path] = cut }
  }

  row
}

inline fn Scale.path(self, key: u64) -> Int {
  first = Int(key >= @root)
  second = if key >= @middle[0][first] { first + 2 } else { first }
  third = if key >= @middle[1][second] { second + 4 } else { second }
  fourth = if key >= @middle[2][third] { third + 8 } else { third }
  if key >= @last[fourth] { fourth + 16 } else { fourth }
}

fn Scale.grade(self, key: u64) -> Int { reversed[@path(key)] }
