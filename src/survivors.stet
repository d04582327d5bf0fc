// The running set of survivors. It's laid out so that vector instructions can test a newcomer
// against a whole block of them, in both directions at once.
import masks
import cpu/simd512

const lanes = 32

// A lane holds a rank, or one of the two values just outside them. The range is as wide as it can
// be while the difference of two lanes still fits in an i32.
const lowest_lane = -1
const highest_lane = 0x7fff_fffe
type Lane = i32 where lowest_lane <= it <= highest_lane

// A lower rank is better.
pub type Rank = i32 where lowest_lane < it < highest_lane
pub type Point = [Rank; 4]

// Each row is one measure, and each lane is one survivor.
type Block { rows: [[Lane; lanes]; 4] }

// A vacant lane is better than any point on one measure and worse on another. So it never matches,
// and the last block needs no special case.
const vacant: [Lane; 4] = [lowest_lane, highest_lane, 0, 0]

const vacant_block = Block {
  rows: [[vacant[0]; lanes], [vacant[1]; lanes], [vacant[2]; lanes], [vacant[3]; lanes]],
}

// The survivors fill the first `size` slots. None of them beats or equals another.
pub type Survivors { blocks: List<Block> = [], size: Size = 0 }

pub fn Survivors.new() -> Survivors { Survivors {} }

// Adds the newcomer unless a survivor beats or equals it, and drops the survivors that it beats.
// Equal points share a slot, so that many listings of one model don't slow the search.
pub fn Survivors.offer(edit self, newcomer: Point) {
  var first_block: Size = 0
  while find_comparable(@blocks, first_block, newcomer) is some(slot) {
    survivor = @get(slot)
    if [0, 1, 2, 3].all(row => survivor[row] <= newcomer[row]) { return }

    @swap_remove(slot)
    first_block = slot / lanes  // This block again, since another survivor has moved into it.
  }

  @push(newcomer)
}

pub fn Survivors.points(self) -> List<Point> { List.filled_by(@size, slot => @get(slot)) }

fn Survivors.get(self, slot: Size) -> Point {
  var point: Point = [0; 4]
  for row in 0..4 {
    point[row] = Rank(@blocks[slot / lanes].rows[row][slot % lanes])
  }

  point
}

fn Survivors.set(edit self, slot: Size, point: Point) {
  for row in 0..4 { @blocks[slot / lanes].rows[row][slot % lanes] = point[row] }
}

fn Survivors.push(edit self, point: Point) {
  if @size % lanes == 0 { @blocks.push(vacant_block) }
  @set(@size, point)
  @size += 1
}

fn Survivors.swap_remove(edit self, slot: Size) {
  @size -= 1
  @set(slot, @get(@size))
  for row in 0..4 {
    @blocks[@size / lanes].rows[row][@size % lanes] = vacant[row]
  }

  @blocks.truncate(@size.ceil_div(lanes))
}

// Returns the first slot, from `first_block` on, whose point beats, equals or is beaten by the
// newcomer.
simd fn find_comparable(blocks: [Block], first_block: Size, newcomer: Point) -> Size? {
  simd512.enable()  // Adds a version for AVX-512, beside the one for AVX2.
  for at in first_block..blocks.size {
    block = blocks[at]

    // Most blocks hold only trade-offs, so that's settled before a mask is built.
    var signs: i32 = -1
    for lane in 0..lanes { signs &= trade_off_sign(block, lane, newcomer) }
    if signs < 0 { continue }

    comparable = masks.bitmask_x32(lane => trade_off_sign(block, lane, newcomer) >= 0)
    return at * lanes + masks.first_set_bit(comparable)
  }

  none
}

// Is negative just when the survivor and the newcomer are each better on some measure. An OR of
// differences is negative if any of them is, which measured faster than comparing.
inline fn trade_off_sign(block: Block, lane: masks.Lane32, newcomer: Point) -> i32 {
  var survivor_ahead: i32 = 0, newcomer_ahead: i32 = 0
  for row in 0..4 {
    survivor_ahead |= block.rows[row][lane] - newcomer[row]
    newcomer_ahead |= newcomer[row] - block.rows[row][lane]
  }

  survivor_ahead & newcomer_ahead
}
