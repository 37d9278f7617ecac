// A list of segments for each task, where both are known by their numbers. A segment is on one list
// at most. The lists are linked, so that none is ever copied or searched, however long it is.

type Link { task: u32? = none, previous: u32? = none, next: u32? = none }

// When each segment was last added, which shows the proofs that no list runs in a circle.
spec data Ages { added_at: SpecMap<u32, Tick>, now: Int }
spec data Tick { count: Int }

spec fn Ages.of(self, segment: u32) -> Int { @now - (@added_at.get(segment)?.count else 0) }

spec fn Ages.with_newest(self, segment: u32) -> Ages {
  Ages { added_at: @added_at.with_entry(segment, Tick { count: @now }), now: @now + 1 }
}

// `firsts` has an item for each task, and `links` for each segment, up to the highest ever added.
pub type Rosters { firsts: List<u32?>, links: List<Link>, ages: ProofOnly<Ages> }
  claim every task: u32 {
    if @first(task) is some(first) { @task_of(first) == task and @link(first).previous is none }
  }

  // A list is linked both ways, and starts at its newest segment.
  claim every segment: u32 {
    if @task_of(segment) is some(task) {
      @ages.of(segment) > 0
        and if @link(segment).previous is some(previous) {
          @task_of(previous) == task
            and @link(previous).next == segment
            and @ages.of(previous) < @ages.of(segment)
        } else {
          @first(task) == segment
        }
    }
  }

  claim every segment: u32 {
    if @task_of(segment) is some(task) and @link(segment).next is some(next) {
      @task_of(next) == task and @link(next).previous == segment
    }
  }

pub fn Rosters.new() -> Rosters {
  claim every segment: u32 { result.task_of(segment) is none }

  Rosters { firsts: [], links: [], ages: proof_only(Ages { added_at: SpecMap(), now: 0 }) }
}

fn Rosters.first(self, task: u32) -> u32? { try @firsts.get(task) }

fn Rosters.link(self, segment: u32) -> Link { @links.get(segment) else Link {} }

// The task whose list a segment is on, if any.
pub spec fn Rosters.task_of(self, segment: u32) -> u32? { @link(segment).task }

// This allocates only for a task or a segment whose number is the highest yet.
pub fn Rosters.add(edit self, task: u32, segment: u32) {
  require @link(segment).task is none

  claim every other: u32 {
    @task_of(other) == if other == segment { task } else { (old self).task_of(other) }
  }

  @firsts.grow_to(Int(task) + 1, none)
  @links.grow_to(Int(segment) + 1, Link {})
  next = replace(edit @firsts[task], segment)
  @links[segment] = Link { task, next }
  if next is some(after) { @links[after].previous = segment }
  @ages = proof_only(@ages.with_newest(segment))
}

// Takes a segment off its list, if it's on one.
pub fn Rosters.remove(edit self, segment: u32) {
  claim every other: u32 {
    @task_of(other) == if other == segment { none } else { (old self).task_of(other) }
  }

  Link { task: listed_by, previous, next } = @link(segment)
  task = listed_by else return
  if previous is some(before) { @links[before].next = next } else { @firsts[task] = next }
  if next is some(after) { @links[after].previous = previous }
  @links[segment] = Link {}
}

// Empties a task's list, and returns its segments in the order that they were added.
pub fn Rosters.remove_all(edit self, task: u32) -> List<u32> {
  claim every segment: u32 {
    was = (old self).task_of(segment)
    result.has(segment) == (was == task)
      and @task_of(segment) == if was == task { none } else { was }
  }

  var segments = List<u32>()
  while @first(task) is some(first) {
    invariant every segment: u32 {
      was = (old self).task_of(segment)
      if segments.has(segment) {
        was == task and @task_of(segment) is none
      } else {
        @task_of(segment) == was
      }
    }

    @remove(first)
    segments.push(first)
  }

  prove every segment: u32 { @task_of(segment) != task } by { leads_to_first(self, segment) }
  segments.reverse()
  segments
}

// A list that has a segment has a first one.
proof fn leads_to_first(rosters: Rosters, segment: u32) {
  decreases max(0, rosters.ages.of(segment))

  claim if rosters.task_of(segment) is some(task) { rosters.first(task) is not none }

  if rosters.task_of(segment) is not none and rosters.link(segment).previous is some(previous) {
    leads_to_first(rosters, previous)
  }
}
