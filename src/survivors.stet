// The running set of survivors. Similar ones share a block, and vector instructions test a newcomer
// in both directions: first against the bounds of many blocks at once, and then against all the
// survivors in each block whose bounds allow a win or a loss.
import masks
import random
import cpu/simd512
import ./tent { Point, dominates, is_as_good }

const lanes = 16

// Each row is one measure, and each lane is one point.
type Rows = [[Int; lanes]; 4]

// The survivors fill the first `size` lanes.
type Block { rows: Rows = [[0; lanes]; 4], size: Size where it <= lanes = 0 }

// Each lane has the best and the worst of one block. An empty block's are the wrong way round, so
// that it's passed over.
type Bounds {
  best: Rows = [[Int.max_value(); lanes]; 4],
  worst: Rows = [[Int.min_value(); lanes]; 4],
}

// A k-d tree chooses the block for a new survivor. That affects only the speed.
type Node =
  | leaf(block: Size, next_measure: Size)
  | fork(measure: Size, pivot: Int, below: Size, rest: Size)

// No survivor beats or equals another.
pub type Survivors {
  blocks: List<Block> = [Block {}],
  bounds: List<Bounds> = [Bounds {}],
  nodes: List<Node> = [:leaf(0, 0)],
  depth: Size = 0,
  pub readonly size: Size = 0,
}
  // Each block's bounds cover its points, so a search loses nothing by passing over a block.
  claim @blocks.size <= lanes * @bounds.size
  claim every at in 0..@blocks.size { covers(@bounds[at / lanes], at % lanes, @blocks[at]) }

spec fn covers(bounds: Bounds, slot: Int, block: Block) -> Bool {
  require 0 <= slot < lanes

  every lane in 0..block.size {
    is_as_good(get(bounds.best, slot), get(block.rows, lane))
      and is_as_good(get(block.rows, lane), get(bounds.worst, slot))
  }
}

spec fn Block.has(self, point: Point) -> Bool {
  any lane in 0..@size { get(@rows, lane) == point }
}

spec fn Survivors.has(self, point: Point) -> Bool {
  any at in 0..@blocks.size { @blocks[at].has(point) }
}

pub fn Survivors.new() -> Survivors { Survivors {} }

// Returns false if a survivor beats the newcomer. Otherwise it adds the newcomer, and drops those
// that it beats. Equal points share a lane, so that many listings of one model don't slow the
// search.
pub fn Survivors.offer(edit self, newcomer: Point) -> Bool {
  var first_block: Size = 0
  while @find_comparable(first_block, newcomer) is some(found) {
    if found.as_good != 0 { return found.as_good == found.as_bad }  // Only a twin is among both.
    @remove(found.block, found.as_bad)
    first_block = found.block + 1
  }

  if @needs_repacking() { @repack() }
  @insert(newcomer)
  true
}

pub simd fn Survivors.beats(self, point: Point) -> Bool {
  simd512.enable()
  for group, bounds in @bounds {
    var nearby = as_good(bounds.best, point)
    while nearby != 0 {
      at = group * lanes + nearby.trailing_zeros()
      nearby &= nearby - 1
      if @blocks.get(at) is some(block) and as_good(block.rows, point) & block.occupied() != 0 {
        return as_bad(block.rows, point) & block.occupied() == 0  // Or else it's a twin.
      }
    }
  }

  false
}

pub fn Survivors.points(self) -> List<Point> {
  claim every p: Point { result.has(p) == @has(p) }

  var points = List<Point>()
  for at, block in @blocks {
    invariant every p: Point {
      points.has(p) == any earlier in 0..at { @blocks[earlier].has(p) }
    }

    spec before = points
    for lane in 0..block.size {
      invariant every p: Point {
        points.has(p) == (before.has(p) or any k in 0..lane { get(block.rows, k) == p })
      }

      points.push(get(block.rows, lane))
    }
  }

  points
}

// A block, and a bit for each of its lanes that's as good as the newcomer, or as bad.
type Match { block: Size, as_good: u16, as_bad: u16 }

// Returns the first block, from `first_block` on, with a survivor that beats, equals or is beaten
// by the newcomer.
simd fn Survivors.find_comparable(self, first_block: Size, newcomer: Point) -> Match? {
  simd512.enable()  // Adds a version for AVX-512, beside the one for AVX2.
  for group in first_block / lanes..@bounds.size {
    var nearby = as_good(@bounds[group].best, newcomer) | as_bad(@bounds[group].worst, newcomer)
    while nearby != 0 {
      at = group * lanes + nearby.trailing_zeros()
      nearby &= nearby - 1
      if not (first_block <= at < @blocks.size) { continue }

      block = @blocks[at]
      found = Match {
        block: at,
        as_good: as_good(block.rows, newcomer) & block.occupied(),
        as_bad: as_bad(block.rows, newcomer) & block.occupied(),
      }

      if found.as_good | found.as_bad != 0 { return found }
    }
  }

  none
}

// The lanes that are at least as good as the point on every measure.
inline fn as_good(rows: Rows, point: Point) -> u16 {
  masks.bitmask_x16(
    k => (rows[0][k] <= point[0])
      & (rows[1][k] <= point[1])
      & (rows[2][k] <= point[2])
      & (rows[3][k] <= point[3])
  )
}

// The lanes that are no better than the point on any measure.
inline fn as_bad(rows: Rows, point: Point) -> u16 {
  masks.bitmask_x16(
    k => (rows[0][k] >= point[0])
      & (rows[1][k] >= point[1])
      & (rows[2][k] >= point[2])
      & (rows[3][k] >= point[3])
  )
}

fn Block.occupied(self) -> u16 { u16((1 << @size) - 1) }

fn get(rows: Rows, lane: Size) -> Point {
  require lane < lanes

  [rows[0][lane], rows[1][lane], rows[2][lane], rows[3][lane]]
}

fn set(edit rows: Rows, lane: Size, point: Point) {
  claim every k in 0..lanes {
    get(rows, k) == if k == lane { point } else { get(old rows, k) }
  }

  for row in 0..4 { rows[row][lane] = point[row] }
}

fn Survivors.insert(edit self, point: Point) {
  claim every p: Point { @has(p) == ((old self).has(p) or p == point) }

  var node: Size = 0, depth: Size = 0
  loop {
    invariant every p: Point { @has(p) == (old self).has(p) }

    depth += 1
    match @nodes[node] {
      :fork(measure, pivot, below, rest) => node = if point[measure] < pivot { below } else { rest }
      :leaf(at, next_measure) => {
        if @blocks[at].size < lanes { return @push(at, point) }
        @nodes[node] = @split(at, next_measure)
        @depth = max(@depth, depth)
      }
    }
  }
}

fn Survivors.push(edit self, at: Size, point: Point) {
  claim at < @blocks.size and @blocks == (old @blocks).with_item_at(at, @blocks[at])
  claim every p: Point {
    @blocks[at].has(p) == ((old @blocks)[at].has(p) or p == point)
  }

  claim every p: Point { @has(p) == ((old self).has(p) or p == point) }

  edit block = @blocks[at]
  set(edit block.rows, block.size, point)
  block.size += 1
  @size += 1

  edit bounds = @bounds[at / lanes]
  for row in 0..4 {
    bounds.best[row][at % lanes] = min(bounds.best[row][at % lanes], point[row])
    bounds.worst[row][at % lanes] = max(bounds.worst[row][at % lanes], point[row])
  }
}

// Removes the given lanes from a block, and tightens its bounds.
fn Survivors.remove(edit self, at: Size, unwanted: u16) {
  claim at < @blocks.size and @blocks == (old @blocks).with_item_at(at, @blocks[at])
  claim every p: Point {
    @blocks[at].has(p) == any lane in 0..(old @blocks)[at].size {
      not has_bit(unwanted, lane) and get((old @blocks)[at].rows, lane) == p
    }
  }

  block = replace(edit @blocks[at], Block {})
  @size -= block.size
  set(edit @bounds[at / lanes].best, at % lanes, [Int.max_value(); 4])
  set(edit @bounds[at / lanes].worst, at % lanes, [Int.min_value(); 4])
  for lane in 0..block.size {
    invariant at < @blocks.size and @blocks == (old @blocks).with_item_at(at, @blocks[at])
    invariant every p: Point {
      @blocks[at].has(p)
        == any k in 0..lane { not has_bit(unwanted, k) and get(block.rows, k) == p }
    }

    if (unwanted >> lane) & 1 == 0 { @push(at, get(block.rows, lane)) }
  }
}

// Moves about half of a full block to a new one, and returns the fork that leads to the two.
fn Survivors.split(edit self, at: Size, first_choice: Size) -> Node {
  proved require at < @blocks.size and @blocks[at].size == lanes
  claim every p: Point { @has(p) == (old self).has(p) }

  rows = @blocks[at].rows
  (measure, pivot) = choose_pivot(rows, first_choice)
  new_block = @blocks.size
  @blocks.push(Block {})
  if new_block % lanes == 0 { @bounds.push(Bounds {}) }

  @remove(at, u16.max_value())
  spec emptied = self
  for lane in 0..lanes {
    invariant every p: Point {
      @has(p) == (emptied.has(p) or any k in 0..lane { get(rows, k) == p })
    }

    @push(if rows[measure][lane] < pivot { at } else { new_block }, get(rows, lane))
  }

  @nodes.push(:leaf(at, (measure + 1) % 4))
  @nodes.push(:leaf(new_block, (measure + 1) % 4))
  :fork(measure, pivot, @nodes.size - 2, @nodes.size - 1)
}

// Returns a measure, and a value near its median that some lanes are below and some aren't.
fn choose_pivot(rows: Rows, first_choice: Size) -> (Size, Int) {
  for turn in 0..4 {
    measure = (first_choice + turn) % 4
    var values = rows[measure]
    values.sort()
    if values[lanes / 2..].first_where(value => value > values[0]) is some(pivot) {
      return (measure, pivot)
    }
  }

  panic("no two survivors are equal")
}

// Beaten survivors leave blocks nearly empty, and a sorted list makes the tree a long chain. The
// limits are about where those would cost more than repacking does.
fn Survivors.needs_repacking(self) -> Bool {
  @blocks.size > lanes + @size / 2 or @depth * @depth > 4096 + 8 * @size
}

fn Survivors.repack(edit self) {
  claim every p: Point { @has(p) == (old self).has(p) }

  var points = @points(), rng = random.new(0)
  rng.shuffle(edit points)  // A random order gives a shallow tree.
  self = Survivors()
  for at, point in points {
    invariant every p: Point { @has(p) == points[..at].has(p) }

    @insert(point)
  }
}
