// Numbers the things that come and go, which are tasks and segments. A number is reused, so an Id
// also has a serial that never is, and an old Id can't reach whatever took over its number.

pub type Id<T> { pub readonly number: u32, serial: Int }

pub Id is Equal

type Slot<T: Owned> { serial: Int, value: T? }

// The first `free_count` of `free_numbers` can be reused. That list is as long as `slots`, so that
// removing a value never has to wait for it to grow.
pub type Registry<T: Owned> {
  slots: List<Slot<T>>,
  free_numbers: List<u32>,
  free_count: Size,
  next_serial: Int,
}
  claim @free_numbers.size == @slots.size
  claim @free_count == @slots.count(slot => slot.value is none)
  // A number is only offered again once, and only while nothing has it.
  claim every i in 0..@free_count {
    @free_numbers[i] < @slots.size and @slots[@free_numbers[i]].value is none
  }
  claim every j in 0..@free_count {
    every i in 0..j { @free_numbers[i] != @free_numbers[j] }
  }

  // No number is lost.
  claim every number: u32 {
    @at(number) is not none or number >= @slots.size or @free_numbers[..@free_count].has(number)
  }
  claim @slots.size <= 1 << 32
  claim every slot in @slots { slot.serial < @next_serial }

pub fn Registry.new() -> Registry<T> {
  Registry { slots: [], free_numbers: [], free_count: 0, next_serial: 0 }
}

// The value that has a number now, if any.
pub spec fn Registry.at(self, number: u32) -> T? { try @slots.get(number)?.value }

// Whether an Id finds nothing, and is too old to be given out again.
pub spec fn Registry.is_retired(self, id: Id<T>) -> Bool {
  id.serial < @next_serial and @get(id) is none
}

pub spec fn Registry.keeps_retired(self, earlier: Registry<T>) -> Bool {
  every id: Id<T> {
    if earlier.is_retired(id) { @is_retired(id) }
  }
}

pub spec fn Registry.is_full(self) -> Bool {
  every number: u32 { @at(number) is not none }
}

// Adds up something about each value.
pub spec fn Registry.sum(self, amount: fn(T) -> Int) -> Int {
  @slots.sum(slot => if slot.value is some(value) { amount(value) } else { 0 })
}

// Picks a number, and stores what `make` returns for it. Returns none if all 2^32 are in use.
pub fn Registry.add(edit self, make: fn(u32) -> T) -> Id<T>? {
  number = if @free_count > 0 { @free_numbers[@free_count - 1] } else { try u32.of(@slots.size) }
  id = Id<T> { number, serial: @next_serial }
  @next_serial += 1
  slot = Slot<T> { serial: id.serial, value: make(number) }
  if @free_count > 0 {
    @slots[number] = slot
    @free_count -= 1
  } else {
    @slots.push(slot)
    @free_numbers.push(number)
  }

  id
}

pub fn Registry.get(self, id: Id<T>) -> edit T? {
  edit slot = try @slots.get(id.number)
  if slot.serial == id.serial { try slot.value } else { none }
}

// Whether any value has a number now.
pub fn Registry.has(self, number: u32) -> Bool {
  number < @slots.size and @slots[number].value is not none
}

// Returns the value that has a number now.
pub fn Registry.numbered(self, number: u32) -> edit T {
  @slots[number].value else panic("a number isn't kept after its value is removed")
}

// Returns the Id that has a number now.
pub fn Registry.id_of(self, number: u32) -> Id<T> {
  require @has(number)

  Id { number, serial: @slots[number].serial }
}

// Drops a value, and lets its number be reused.
pub fn Registry.remove(edit self, id: Id<T>) {
  require @get(id) is not none

  claim never allocates

  @slots[id.number].value = none
  @free_numbers[@free_count] = id.number
  @free_count += 1
}
