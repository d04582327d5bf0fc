import random

fn sift(points: [Point]) -> Set<Point> {
  var survivors = Survivors()
  for point in points { _ = survivors.offer(point) }
  standing = Set.of(survivors.points())
  expect standing.size == survivors.size()  // No point is held twice.
  standing
}

fn beats(a: Point, b: Point) -> Bool {
  a != b and a[0] <= b[0] and a[1] <= b[1] and a[2] <= b[2] and a[3] <= b[3]
}

fn plain_sift(points: [Point]) -> Set<Point> {
  Set.of(points.filter(b => not points.any(a => beats(a, b))))
}

fn point(a: Int, b: Int, c: Int, d: Int) -> Point { [a, b, c, d] }

// No step of a staircase beats another.
fn staircase(steps: Size) -> List<Point> {
  List.filled_by(steps, step => point(step, steps - step, 1, 1))
}

test "any points leave the plain version's survivors" (points: List<Point>) {
  expect sift(points) == plain_sift(points)
}

test "so do close trade-offs that fill several blocks" (seed: u32, slack: u8) {
  var rng = random.new(seed), points = List<Point>()
  for _ in 0..200 {
    (a, b, c) = (rng.below(8), rng.below(8), rng.below(8))
    points.push(point(a, b, c, 21 - a - b - c + rng.below(1 + Int(slack) % 8)))
  }

  expect sift(points) == plain_sift(points)
}

test "a survivor in any slot can win, tie or lose" {
  steps = staircase(each(1, lanes - 1, lanes, lanes + 1, 2 * lanes + 1, 65))
  for slot, step in steps {
    (a, b) = (step[0], step[1])
    expect sift(steps + [point(a, b, 1, 2)]) == Set.of(steps)
    expect sift(steps + [step]) == Set.of(steps)

    var replaced = copy steps
    replaced[slot] = point(a, b, 0, 1)
    expect sift(steps + [replaced[slot]]) == Set.of(replaced)
  }
}

test "one newcomer can empty every block, which then fill again" {
  winner = point(0, 0, 1, 1)
  later = staircase(70).map(step => point(step[0], step[1], 0, 2))
  expect sift(staircase(100) + [winner]) == Set.of([winner])
  expect sift(staircase(100) + [winner] + later) == Set.of([winner] + later)
}

test "a newcomer is turned away just when an earlier point beats it" (seed: u32) {
  var rng = random.new(seed), survivors = Survivors(), earlier = List<Point>()
  for _ in 0..100 {
    (a, b, c) = (rng.below(5), rng.below(5), rng.below(5))
    newcomer = point(a, b, c, rng.below(3) - a - b - c)
    loses = earlier.any(rival => beats(rival, newcomer))
    expect survivors.beats(newcomer) == loses
    expect survivors.offer(newcomer) == not loses
    earlier.push(newcomer)
  }
}

test "blocks that have been emptied don't pile up" {
  var survivors = Survivors()
  for wave in 0..8 {
    for step in 0..300 {
      expect survivors.offer(point(step - 999 * wave, -step - 999 * wave, 0, 0))
    }

    expect survivors.size() == 300
    expect survivors.tree.blocks.size < 100
  }
}

test "a sorted list doesn't make the tree a chain" {
  var survivors = Survivors()
  for step in staircase(3000) { expect survivors.offer(step) }
  expect Set.of(survivors.points()) == Set.of(staircase(3000))
  expect survivors.tree.depth < 200
}

test "the best and worst amounts don't match a vacant lane" {
  (best, worst) = (Int.min_value(), Int.max_value())
  extreme =
    point(each(best, 0, worst), each(best, 0, worst), each(best, 0, worst), each(best, 0, worst))
  points: List<Point> = [point(5, 5, 5, 5), extreme]
  expect sift(points) == plain_sift(points)
}
