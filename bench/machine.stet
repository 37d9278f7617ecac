// The calls of a machine simulator whose tasks take turns in nearly full memory. Accesses are
// planned a turn ahead, so that the logged times leave out drawing them. It prints a digest of the
// answers, by which two builds can be compared. Its argument is the number of tasks, and 10,000 get
// 1,048,576 frames.

import pagetable { Location, Memory, Segment, Task, page_size }
import random
import ./support/timing { time_of }

const heap_pages = 80
const stack_pages = 8
const own_pages = heap_pages + stack_pages
const library_count = 200
const libraries_per_task = 20
const library_pages = 256
const turn_length = 1000
const most_pages_copied = 3

type Process {
  task: Task,
  heap: Segment,
  stack: Segment,
  // The addresses of the heap's pages, and then of the stack's.
  pages: [u64; own_pages] = [0; own_pages],
  libraries: [u64; libraries_per_task] = [0; libraries_per_task],
}

type Kind = translate | touch | read | write
type Access { kind: Kind, address: u64, size: Size }

type Machine {
  memory: Memory,
  rng: random.Rng,
  libraries: List<Segment> = [],
  processes: List<Process> = [],
  buffer: List<u8>,
  started: Int = 0,
  faults: Int = 0,
  digest: u64 = 0,
}

fn Machine.new(task_count: Int) -> Machine {
  shared_pages = library_count * library_pages
  var machine = Machine {
    memory: Memory.new(shared_pages + (1_048_576 - shared_pages) * task_count / 10_000),
    rng: random.new(1),
    buffer: List.filled(most_pages_copied * page_size, u8(0)),
  }

  for n in 0..library_count {
    machine.libraries.push(machine.resident_segment("library {n}", library_pages))
  }

  for _ in 0..task_count { machine.processes.push(machine.start_process()) }
  _ = machine.resident_segment("file cache", machine.memory.free_frames() * 9 / 10)
  machine
}

fn Machine.resident_segment(edit self, name: Str, pages: Int) -> Segment {
  segment = @memory.create_segment(name, u64(pages))
  loader = @memory.create_task()
  @memory.attach(loader, segment, 0)
  for page in 0..pages { _ = @memory.touch(loader, u64(page * page_size)) }
  @memory.end_task(loader)
  segment
}

// The heap is the lowest 2^46 bytes. Each other segment is somewhere in a region of its own above.
fn Machine.start_process(edit self) -> Process {
  @started += 1
  var process = Process {
    task: @memory.create_task(),
    heap: @memory.create_segment("heap {@started}", 1 << 34),
    stack: @memory.create_segment("stack {@started}", stack_pages),
  }

  stack_address = @address_in_region(libraries_per_task)
  @memory.attach(process.task, process.heap, 0)
  @memory.attach(process.task, process.stack, stack_address)
  for n in 0..libraries_per_task {
    @libraries.swap(n, n + @rng.below(library_count - n))
    process.libraries[n] = @address_in_region(n)
    @memory.attach(process.task, @libraries[n], process.libraries[n])
  }

  for n in 0..own_pages {
    process.pages[n] = if n < heap_pages {
      heap_page(edit @rng)
    } else {
      stack_address + u64((n - heap_pages) * page_size)
    }

    if @memory.free_frames() == 0 { @evict() }
    _ = @memory.touch(process.task, process.pages[n])
  }

  process
}

fn heap_page(edit rng: random.Rng) -> u64 { u64(rng.below(1 << 34) * page_size) }

fn Machine.address_in_region(edit self, region: Int) -> u64 {
  u64((1 << 46) + (region << 40) + @rng.below(1 << 27) * page_size)
}

fn Machine.replace_process(edit self, who: Int) {
  @memory.end_task(@processes[who].task)
  @memory.destroy_segment(@processes[who].heap)
  @memory.destroy_segment(@processes[who].stack)
  @processes[who] = @start_process()
}

// Half of a task's accesses are to its own pages. A stride of 8 picks among those that it writes.
fn Process.any_page(self, edit rng: random.Rng, stride: Int) -> u64 {
  if rng.below(2) == 0 { return @pages[rng.below(own_pages / stride) * stride] }
  @libraries[rng.below(libraries_per_task)]
    + u64(rng.below(library_pages / stride) * stride * page_size)
}

fn Process.any_access(self, edit rng: random.Rng) -> Access {
  kind: Kind = match rng.below(10) {
    0..=3 => :translate
    4..=5 => :touch
    6..=8 => :read
    else => :write
  }

  if rng.below(1000) == 0 {
    size = (1 + rng.below(most_pages_copied)) * page_size
    return Access { kind, address: @pages[heap_pages], size }
  }

  size = 1 + rng.below(8)
  page = @any_page(edit rng, if kind is :write { 8 } else { 1 })
  Access { kind, address: page + u64(rng.below(page_size - size + 1)), size }
}

fn Machine.plan_turn(edit self, who: Int, edit accesses: [Access]) {
  // A few heap pages are new. With those that were evicted, one access in a hundred faults.
  for _ in 0..4 {
    @processes[who].pages[@rng.below(heap_pages)] = heap_page(edit @rng)
  }

  for edit access in accesses { access = @processes[who].any_access(edit @rng) }
}

fn Machine.take_turn(edit self, task: Task, accesses: [Access]) {
  for Access { kind, address, size } in accesses {
    match kind {
      :translate => @note(@memory.translate(task, address) else @serve_fault(task, address))
      :touch =>
        @note(@memory.touch(task, address) catch :out_of_frames { @serve_fault(task, address) })
      :read => {
        @memory.read(task, address, edit @buffer[..size])
        @mix(u64(@buffer[0]) + (u64(@buffer[size - 1]) << 8))
      }
      :write => {
        @buffer.store_le64(0, address *% 0x9e37_79b9_7f4a_7c15)
        while not @try_write(task, address, size) {
          @faults += 1
          @evict()
        }
      }
    }
  }
}

fn Machine.try_write(edit self, task: Task, address: u64, size: Size) -> Bool {
  @memory.write(task, address, @buffer[..size]) catch :out_of_frames { return false }
  true
}

fn Machine.serve_fault(edit self, task: Task, address: u64) -> Location {
  @faults += 1
  @evict()
  @memory.touch(task, address)
}

fn Machine.evict(edit self) {
  loop {
    if @memory.evict(u32(@rng.below(@memory.frame_count()))) is some(page) {
      @mix(page.index + u64(page.segment.number()))
      return
    }
  }
}

fn Machine.any_lookup(edit self) -> (Task, u64) {
  who = @rng.below(@processes.size)
  (@processes[who].task, @processes[who].any_page(edit @rng, 1))
}

fn Machine.look_up(edit self, lookups: [(Task, u64)]) {
  for (task, address) in lookups {
    if @memory.translate(task, address) is some(location) { @note(location) }
  }
}

fn Machine.note(edit self, location: Location) {
  @mix(u64(location.frame) * page_size + u64(location.offset))
}

fn Machine.mix(edit self, answer: u64) { @digest = @digest.rotate_left(7) +% answer }

fn run(task_count: Int) {
  start = Clock.monotonic()
  var machine = Machine.new(task_count)
  setup = Clock.monotonic() - start

  var turns = 0s, lookups = 0s, new_tasks = 0s, reports = 0s
  var accesses = List.filled(turn_length, Access { kind: :touch, address: 0, size: 0 })
  for tenth in 0..10 {
    for turn in tenth * task_count / 2..(tenth + 1) * task_count / 2 {
      who = turn % task_count
      machine.plan_turn(who, edit accesses)
      turns += time_of(() => machine.take_turn(machine.processes[who].task, accesses))
      if turn % 10 == 9 {
        new_tasks += time_of(() => machine.replace_process(machine.rng.below(task_count)))
      }
    }

    for _ in 0..task_count.ceil_div(10) {
      planned = List.filled_by(turn_length, _ => machine.any_lookup())
      lookups += time_of(() => machine.look_up(planned))
    }

    reports += time_of(() => machine.mix(u64(machine.memory.report().frames_in_use())))
  }

  Console.print(
    "digest {machine.digest.hex(16)}, {machine.faults} faults, "
      + "{machine.memory.free_frames()} frames free"
  )
  Log.line(
    "{(setup + turns + lookups + new_tasks + reports).ms()} ms: setup {setup.ms()}, turns {turns.ms()}, lookups {lookups.ms()}, new tasks {new_tasks.ms()}, reports {reports.ms()}"
  )
}

fn main() -> u8 {
  if Env.args() is [word] and word.to_int() is some(task_count) and task_count >= 1 {
    run(task_count)
    return 0
  }

  Log.line("usage: machine TASKS")
  2
}
