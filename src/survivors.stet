// The running set of survivors. Similar ones share a block, and vector instructions test a newcomer
// in both directions: first against the bounds of many blocks at once, and then against all the
// survivors in each block whose bounds allow a win or a loss.
import masks
import random
import cpu/simd512
import ./tent { Point, dominates, is_as_good }

const lanes = 16

// Each row is one measure, and each lane is one point.
type Rows = [[Int; lanes]; 4]

// The survivors fill the first `size` lanes.
type Block { rows: Rows = [[0; lanes]; 4], size: Size where it <= lanes = 0 }

// Each lane has the best and the worst of one block. An empty block's are the wrong way round, so
// that it's passed over.
type Bounds {
  best: Rows = [[Int.max_value(); lanes]; 4],
  worst: Rows = [[Int.min_value(); lanes]; 4],
}

// A k-d tree chooses the block for a new survivor. That affects only the speed.
type Node =
  | leaf(block: Size, next_measure: Size)
  | fork(measure: Size, pivot: Int, below: Size, rest: Size)

// A set of points, which knows nothing of who beats whom.
type Tree {
  blocks: List<Block> = [Block {}],
  bounds: List<Bounds> = [Bounds {}],
  nodes: List<Node> = [:leaf(0, 0)],
  depth: Size = 0,
  size: Size = 0,
}
  // Each block's bounds cover its points, so a search loses nothing by passing over a block.
  claim @blocks.size <= lanes * @bounds.size
  claim every at in 0..@blocks.size { covers(@bounds[at / lanes], at % lanes, @blocks[at]) }

spec fn covers(bounds: Bounds, slot: Int, block: Block) -> Bool {
  require 0 <= slot < lanes

  every lane in 0..block.size {
    is_as_good(get(bounds.best, slot), get(block.rows, lane))
      and is_as_good(get(block.rows, lane), get(bounds.worst, slot))
  }
}

spec fn Block.has(self, point: Point) -> Bool {
  any lane in 0..@size { get(@rows, lane) == point }
}

spec fn Tree.has(self, point: Point) -> Bool {
  any at in 0..@blocks.size { @blocks[at].has(point) }
}

fn Tree.new() -> Tree { Tree {} }

// `offered` is every point that has been offered, which only proofs can see.
pub type Survivors {
  tree: Tree = Tree(),
  pub readonly offered: ProofOnly<List<Point>> = proof_only([]),
}
  // The survivors are the points that no other beats, and each of the rest is beaten by one of
  // them.
  claim every p: Point { @tree.has(p) == stands(p, @offered) }
  claim every p in @offered {
    any winner: Point { @tree.has(winner) and is_as_good(winner, p) }
  }

pub spec fn is_beaten(point: Point, rivals: [Point]) -> Bool {
  any rival in rivals { dominates(rival, point) }
}

pub spec fn stands(point: Point, all: [Point]) -> Bool {
  all.has(point) and not is_beaten(point, all)
}

pub fn Survivors.new() -> Survivors {
  claim result.offered == []

  Survivors {}
}

pub fn Survivors.size(self) -> Size { @tree.size }

// Returns false if a survivor beats the newcomer. Otherwise it adds the newcomer, and drops those
// that it beats. Equal points share a lane, so that many listings of one model don't slow the
// search.
pub fn Survivors.offer(edit self, newcomer: Point) -> Bool {
  claim @offered == old @offered + [newcomer]
  claim result == not is_beaten(newcomer, old @offered)

  @offered = proof_only(@offered + [newcomer])
  @tree.offer(newcomer)
}

pub fn Survivors.beats(self, point: Point) -> Bool {
  claim result == is_beaten(point, @offered)

  @tree.beats(point)
}

pub fn Survivors.points(self) -> List<Point> {
  claim every p: Point { result.has(p) == stands(p, @offered) }

  @tree.points()
}

spec fn Tree.is_sifted(self) -> Bool {
  every a: Point {
    every b: Point { not (@has(a) and @has(b) and dominates(a, b)) }
  }
}

spec fn Tree.has_winner(self, point: Point) -> Bool {
  any winner: Point { @has(winner) and dominates(winner, point) }
}

spec fn Block.is_apart_from(self, point: Point) -> Bool {
  every lane in 0..@size {
    not is_as_good(get(@rows, lane), point) and not is_as_good(point, get(@rows, lane))
  }
}

fn Tree.offer(edit self, newcomer: Point) -> Bool {
  proved require @is_sifted()
  claim result == not (old self).has_winner(newcomer)
  claim every p: Point {
    @has(p) == if p == newcomer { result } else { (old self).has(p) and not dominates(newcomer, p) }
  }

  var first_block: Size = 0
  while @find_comparable(first_block, newcomer) is some(found) {
    invariant first_block <= @blocks.size
    invariant every at in 0..first_block { @blocks[at].is_apart_from(newcomer) }
    invariant every p: Point {
      if @has(p) { (old self).has(p) }
    }

    invariant every p: Point {
      if (old self).has(p) { @has(p) or dominates(newcomer, p) }
    }

    if found.as_good != 0 { return found.as_good == found.as_bad }  // Only a twin is among both.
    @remove(found.block, found.as_bad)
    first_block = found.block + 1
  }

  if @needs_repacking() { @repack() }
  @insert(newcomer)
  true
}

simd fn Tree.beats(self, point: Point) -> Bool {
  proved require @is_sifted()
  claim result == @has_winner(point)

  simd512.enable()
  for group, bounds in @bounds {
    invariant every at in 0..min(group * lanes, @blocks.size) { not @blocks[at].has_as_good(point) }

    var nearby = as_good(bounds.best, point)
    while nearby != 0 {
      invariant every at in group * lanes..min((group + 1) * lanes, @blocks.size) {
        has_bit(nearby, at - group * lanes) or not @blocks[at].has_as_good(point)
      }

      at = group * lanes + nearby.trailing_zeros()
      nearby &= nearby - 1
      if @blocks.get(at) is some(block) and as_good(block.rows, point) & block.occupied() != 0 {
        return as_bad(block.rows, point) & block.occupied() == 0  // Or else it's a twin.
      }
    }
  }

  false
}

spec fn Block.has_as_good(self, point: Point) -> Bool {
  any lane in 0..@size { is_as_good(get(@rows, lane), point) }
}

fn Tree.points(self) -> List<Point> {
  claim every p: Point { result.has(p) == @has(p) }

  var points = List<Point>()
  for block in @blocks {
    spec before = points
    for lane in 0..block.size {
      invariant every p: Point {
        points.has(p) == (before.has(p) or any k in 0..lane { get(block.rows, k) == p })
      }

      points.push(get(block.rows, lane))
    }
  }

  points
}

// A block, and a bit for each of its lanes that's as good as the newcomer, or as bad.
type Match { block: Size, as_good: u16, as_bad: u16 }

spec fn Match.is_right(self, block: Block, newcomer: Point) -> Bool {
  (@as_good != 0 or @as_bad != 0) and every k in 0..lanes {
    has_bit(@as_good, k) == (k < block.size and is_as_good(get(block.rows, k), newcomer))
      and has_bit(@as_bad, k) == (k < block.size and is_as_good(newcomer, get(block.rows, k)))
  }
}

// Returns the first block, from `first_block` on, with a survivor that beats, equals or is beaten
// by the newcomer.
simd fn Tree.find_comparable(self, first_block: Size, newcomer: Point) -> Match? {
  claim if result is some(found) {
    first_block <= found.block < @blocks.size and found.is_right(@blocks[found.block], newcomer)
  }

  claim every at in first_block..min(result?.block else @blocks.size, @blocks.size) {
    @blocks[at].is_apart_from(newcomer)
  }

  simd512.enable()  // Adds a version for AVX-512, beside the one for AVX2.
  for group in first_block / lanes..@bounds.size {
    invariant every at in first_block..min(group * lanes, @blocks.size) {
      @blocks[at].is_apart_from(newcomer)
    }

    var nearby = as_good(@bounds[group].best, newcomer) | as_bad(@bounds[group].worst, newcomer)
    while nearby != 0 {
      invariant every at in max(first_block, group * lanes)..min(
        (group + 1) * lanes,
        @blocks.size,
      ) {
        has_bit(nearby, at - group * lanes) or @blocks[at].is_apart_from(newcomer)
      }

      at = group * lanes + nearby.trailing_zeros()
      nearby &= nearby - 1
      if not (first_block <= at < @blocks.size) { continue }

      block = @blocks[at]
      found = Match {
        block: at,
        as_good: as_good(block.rows, newcomer) & block.occupied(),
        as_bad: as_bad(block.rows, newcomer) & block.occupied(),
      }

      if found.as_good | found.as_bad != 0 { return found }
    }
  }

  none
}

// The lanes that are at least as good as the point on every measure.
inline fn as_good(rows: Rows, point: Point) -> u16 {
  claim every k in 0..lanes { has_bit(result, k) == is_as_good(get(rows, k), point) }

  masks.bitmask_x16(
    k => (rows[0][k] <= point[0])
      & (rows[1][k] <= point[1])
      & (rows[2][k] <= point[2])
      & (rows[3][k] <= point[3])
  )
}

// The lanes that are no better than the point on any measure.
inline fn as_bad(rows: Rows, point: Point) -> u16 {
  claim every k in 0..lanes { has_bit(result, k) == is_as_good(point, get(rows, k)) }

  masks.bitmask_x16(
    k => (rows[0][k] >= point[0])
      & (rows[1][k] >= point[1])
      & (rows[2][k] >= point[2])
      & (rows[3][k] >= point[3])
  )
}

fn Block.occupied(self) -> u16 {
  claim every k in 0..lanes { has_bit(result, k) == (k < @size) }

  u16((1 << @size) - 1)
}

fn get(rows: Rows, lane: Size) -> Point {
  require lane < lanes

  [rows[0][lane], rows[1][lane], rows[2][lane], rows[3][lane]]
}

fn set(edit rows: Rows, lane: Size, point: Point) {
  claim every k in 0..lanes {
    get(rows, k) == if k == lane { point } else { get(old rows, k) }
  }

  for row in 0..4 { rows[row][lane] = point[row] }
}

fn Tree.insert(edit self, point: Point) {
  claim every p: Point { @has(p) == ((old self).has(p) or p == point) }

  var node: Size = 0, depth: Size = 0
  loop {
    invariant every p: Point { @has(p) == (old self).has(p) }

    depth += 1
    match @nodes[node] {
      :fork(measure, pivot, below, rest) => node = if point[measure] < pivot { below } else { rest }
      :leaf(at, next_measure) => {
        if @blocks[at].size < lanes { return @push(at, point) }
        @nodes[node] = @split(at, next_measure)
        @depth = max(@depth, depth)
      }
    }
  }
}

fn Tree.push(edit self, at: Size, point: Point) {
  claim at < @blocks.size and @blocks == (old @blocks).with_item_at(at, @blocks[at])
  claim every p: Point {
    @blocks[at].has(p) == ((old @blocks)[at].has(p) or p == point)
  }

  claim every p: Point { @has(p) == ((old self).has(p) or p == point) }

  edit block = @blocks[at]
  set(edit block.rows, block.size, point)
  block.size += 1
  @size += 1

  edit bounds = @bounds[at / lanes]
  for row in 0..4 {
    bounds.best[row][at % lanes] = min(bounds.best[row][at % lanes], point[row])
    bounds.worst[row][at % lanes] = max(bounds.worst[row][at % lanes], point[row])
  }
}

// Removes the given lanes from a block, and tightens its bounds.
fn Tree.remove(edit self, at: Size, unwanted: u16) {
  claim at < @blocks.size and @blocks == (old @blocks).with_item_at(at, @blocks[at])
  claim every p: Point {
    @blocks[at].has(p) == any lane in 0..(old @blocks)[at].size {
      not has_bit(unwanted, lane) and get((old @blocks)[at].rows, lane) == p
    }
  }

  block = replace(edit @blocks[at], Block {})
  @size -= block.size
  set(edit @bounds[at / lanes].best, at % lanes, [Int.max_value(); 4])
  set(edit @bounds[at / lanes].worst, at % lanes, [Int.min_value(); 4])
  for lane in 0..block.size {
    if (unwanted >> lane) & 1 == 0 { @push(at, get(block.rows, lane)) }
  }
}

// Moves about half of a full block to a new one, and returns the fork that leads to the two.
fn Tree.split(edit self, at: Size, first_choice: Size) -> Node {
  proved require at < @blocks.size and @blocks[at].size == lanes
  claim every p: Point { @has(p) == (old self).has(p) }

  rows = @blocks[at].rows
  (measure, pivot) = choose_pivot(rows, first_choice)
  new_block = @blocks.size
  @blocks.push(Block {})
  if new_block % lanes == 0 { @bounds.push(Bounds {}) }

  @remove(at, u16.max_value())
  spec emptied = self
  for lane in 0..lanes {
    invariant every p: Point {
      @has(p) == (emptied.has(p) or any k in 0..lane { get(rows, k) == p })
    }

    @push(if rows[measure][lane] < pivot { at } else { new_block }, get(rows, lane))
  }

  @nodes.push(:leaf(at, (measure + 1) % 4))
  @nodes.push(:leaf(new_block, (measure + 1) % 4))
  :fork(measure, pivot, @nodes.size - 2, @nodes.size - 1)
}

// Returns a measure, and a value near its median that some lanes are below and some aren't.
fn choose_pivot(rows: Rows, first_choice: Size) -> (Size, Int) {
  for turn in 0..4 {
    measure = (first_choice + turn) % 4
    var values = rows[measure]
    values.sort()
    if values[lanes / 2..].first_where(value => value > values[0]) is some(pivot) {
      return (measure, pivot)
    }
  }

  panic("no two survivors are equal")
}

// Beaten survivors leave blocks nearly empty, and a sorted list makes the tree a long chain. The
// limits are about where those would cost more than repacking does.
fn Tree.needs_repacking(self) -> Bool {
  @blocks.size > lanes + @size / 2 or @depth * @depth > 4096 + 8 * @size
}

fn Tree.repack(edit self) {
  claim every p: Point { @has(p) == (old self).has(p) }

  var points = @points(), rng = random.new(0)
  rng.shuffle(edit points)  // A random order gives a shallow tree.
  self = Tree()
  for at, point in points {
    invariant every p: Point { @has(p) == points[..at].has(p) }

    @insert(point)
  }
}
