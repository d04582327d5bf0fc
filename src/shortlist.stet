// Finds the tents that no other beats.
import ./survivors { Point, Rank, Survivors }
import ./tent { Measure, Tent }

// Says, for each tent, whether it stays on the shortlist.
pub fn sift(tents: [Tent]) -> List<Bool> {
  tested claim result.size == tents.size
  tested claim every at, stays in result {
    stays == every rival in tents { not rival.beats(tents[at]) }
  }

  points = ranked(tents)
  var running = Survivors()
  for point in points { running.offer(point) }

  standing = Set.of(running.points())
  points.map(point => standing.has(point))
}

// Replaces each amount with its rank among the list's distinct amounts, where 0 is the best. Ranks
// compare just as the amounts do, but a vector holds twice as many of them.
fn ranked(tents: [Tent]) -> List<Point> {
  var points: List<Point> = List.filled(tents.size, [Rank(0); 4])
  for row, measure in Measure.all {
    var best_first = List.filled_by(tents.size, at => (tents[at].penalty(measure), at))
    best_first.sort_by_int(((penalty, _)) => penalty)

    var rank: Rank = 0
    for place, (penalty, at) in best_first {
      if place > 0 and penalty != best_first[place - 1].0 { rank += 1 }
      points[at][row] = rank
    }
  }

  points
}
