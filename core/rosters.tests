import random

test "each task has the segments that were added and not removed, in order" (seed: u64) {
  var rosters = Rosters.new(), plain = List<(u32, u32)>(), rng = random.new(seed)
  for _ in 0..200 {
    (task, segment) = (u32(rng.below(3)), u32(rng.below(12)))
    if rng.below(12) == 0 {
      expect rosters.remove_all(task) == plain.filter(it => it.0 == task).map(it => it.1)
      plain.retain(it => it.0 != task)
    } else if rng.below(4) == 0 or plain.any(it => it.1 == segment) {
      rosters.remove(segment)
      plain.retain(it => it.1 != segment)
    } else {
      rosters.add(task, segment)
      plain.push((task, segment))
    }
  }
}
