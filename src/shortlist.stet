// Finds the tents that no other beats.
import ./survivors { Survivors }
import ./tent { Tent }

// Says, for each tent, whether it stays on the shortlist.
pub fn sift(tents: [Tent]) -> List<Bool> {
  tested claim result.size == tents.size
  tested claim every at, stays in result {
    stays == every rival in tents { not rival.beats(tents[at]) }
  }

  var running = Survivors()
  var stays = tents.map(listed => running.offer(listed.point()))
  standing = Set.of(running.points())
  for at, listed in tents { stays[at] = stays[at] and standing.has(listed.point()) }
  stays
}
