// A coarse table of the survivors, which shows in one lookup that most listings are beaten. It
// never rejects one that no survivor beats, but it passes some that are.
//
// Weight, space and waterproofing are each cut into grades. For each three grades, the table has
// the lowest price of a survivor that's as good as the best that those grades can hold.
import ./keys
import ./tent { Measure, Tent }

const grades = 32

// A key's grade is the number of cuts that it has reached. So grade 0 has no best, and no survivor
// covers it. The cuts are the levels of a search tree, which suits vector code.
type Scale { root: u64, second: [u64; 2], third: [u64; 4], fourth: [u64; 8], fifth: [u64; 16] }

// Waterproofing comes first in `lowest_prices`, as it tends to have few grades.
pub type Screen { weight: Scale, space: Scale, waterproofing: Scale, lowest_prices: List<u64> }

pub fn Screen.new(survivors: [Tent]) -> Screen {
  (weights, spaces) = (cuts(survivors, :weight), cuts(survivors, :space))
  ratings = cuts(survivors, :waterproofing)
  var screen = Screen {
    weight: Scale(weights),
    space: Scale(spaces),
    waterproofing: Scale(ratings),
    lowest_prices: List.filled(place(ratings.size + 1, 0, 0), u64.max_value()),
  }

  for survivor in survivors {
    // These are the first grades that hold nothing better than the survivor.
    rating = screen.waterproofing.grade(key(survivor, :waterproofing) - 1) + 1
    weight = screen.weight.grade(key(survivor, :weight) - 1) + 1
    space = screen.space.grade(key(survivor, :space) - 1) + 1
    if rating <= ratings.size and weight <= weights.size and space <= spaces.size {
      edit lowest = screen.lowest_prices[place(rating, weight, space)]
      lowest = min(lowest, key(survivor, :price))
    }
  }

  spread(edit screen.lowest_prices, ratings.size, weights.size, spaces.size)
  screen
}

// The arguments are keys.
pub inline fn Screen.rejects(
  self,
  price: u64,
  weight: u64,
  space: u64,
  waterproofing: u64,
) -> Bool {
  at = place(@waterproofing.grade(waterproofing), @weight.grade(weight), @space.grade(space))
  @lowest_prices[at] < price
}

fn key(survivor: Tent, measure: Measure) -> u64 {
  keys.of_amount(survivor.amount(measure), measure)
}

inline fn place(rating: Int, weight: Int, space: Int) -> Int {
  (rating * grades + weight) * grades + space
}

// Gives each entry the lowest price of any whose grades are all as good.
fn spread(edit prices: [u64], last_rating: Size, last_weight: Size, last_space: Size) {
  for rating in 1..=last_rating {
    for weight in 1..=last_weight {
      var lowest = u64.max_value()
      for space in 1..=last_space {
        at = place(rating, weight, space)
        lowest = min(lowest, prices[at])
        prices[at] = min(lowest, min(prices[at - grades], prices[at - grades * grades]))
      }
    }
  }
}

// Keys that are spread evenly through a sample of the survivors' own, in rising order.
fn cuts(survivors: [Tent], measure: Measure) -> List<u64> {
  var sample = List<u64>()
  for at in 0..survivors.size by 1 + survivors.size / 256 {
    sample.push(key(survivors[at], measure))
  }

  sample.sort()
  sample.dedup()

  count = min(sample.size, grades - 1)
  List.filled_by(count, n => sample[n * sample.size / count])
}

fn Scale.new(rising: [u64]) -> Scale {
  Scale {
    root: level<1>(rising)[0],
    second: level<2>(rising),
    third: level<4>(rising),
    fourth: level<8>(rising),
    fifth: level<16>(rising),
  }
}

// No key reaches the cuts that are left over.
fn level<n>(rising: [u64]) -> [u64; n] {
  var row = [u64.max_value(); n]
  for at in 0..n {
    if rising.get((2 * at + 1) * grades / (2 * n) - 1) is some(cut) { row[at] = cut }
  }

  row
}

inline fn Scale.grade(self, key: u64) -> Int {
  half = Int(key >= @root)
  quarter = 2 * half + Int(key >= @second[half])
  eighth = 2 * quarter + Int(key >= @third[quarter])
  sixteenth = 2 * eighth + Int(key >= @fourth[eighth])
  2 * sixteenth + Int(key >= @fifth[sixteenth])
}
