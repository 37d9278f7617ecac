// A set of the numbers below some limit, which finds the next number that it lacks in a few steps,
// however long a run it has to pass.

const full_word: u64 = 0xffff_ffff_ffff_ffff

// What a level takes of the host beside its words, which a test compares with what's allocated.
const level_bytes = 48

// Each number has a bit. Unless there's only one word, a smaller tree has the numbers of the words
// that are full. `bytes` is what all the levels take.
pub type BitTree { words: List<u64>, full: Box<BitTree>?, pub readonly bytes: Size }
  claim 1 <= @words.size <= 1 << 32
  claim if @full is some(above) {
    above.words.size < @words.size <= above.limit()
      and every n: Size { above.has(n) == (@words.get(n) == full_word) }
  } else {
    @words.size == 1
  }

// Returns an empty set, with room for the numbers below `limit`.
pub fn BitTree.new(limit: Int) -> BitTree {
  require 1 <= limit <= 1 << 32
  decreases limit

  claim limit <= result.limit() < limit + 64 and every n: Size { not result.has(n) }

  size = limit.ceil_div(64)
  words = List.filled(size, u64(0))
  if size == 1 { return BitTree { words, full: none, bytes: 8 } }
  above = BitTree.new(size)
  BitTree { words, bytes: 8 * size + level_bytes + above.bytes, full: Box.of(above) }
}

pub fn BitTree.limit(self) -> Int { 64 * @words.size }

pub spec fn BitTree.has(self, n: Int) -> Bool {
  n >= 0 and has_bit(@words.get(n / 64) else 0, n % 64)
}

spec fn has_bit(word: u64, bit: Int) -> Bool { 0 <= bit < 64 and (word >> bit) & 1 == 1 }

// Adds a number, or takes it out.
pub fn BitTree.put(edit self, n: Size, is_in: Bool) {
  require n < @limit()

  claim @limit() == (old self).limit() and @bytes == old @bytes
  claim never allocates
  claim every other: Size {
    @has(other) == if other == n { is_in } else { (old self).has(other) }
  }

  was = @words[n / 64]
  word = with_bit(was, n % 64, is_in)
  @words[n / 64] = word
  if (word == full_word) != (was == full_word) and edit @full is some(above) {
    above.put(n / 64, word == full_word)
  }
}

// Returns the first number from `from` on that isn't in the set, which may be the limit or past it.
pub fn BitTree.next_absent(self, from: Size) -> Size {
  decreases @words.size

  claim from <= result <= max(from, @limit()) and not @has(result)
  claim every n in from..result { @has(n) }

  at = from / 64
  word = @words.get(at) else return from
  if lowest_zero(word, from % 64) is some(bit) { return 64 * at + bit }
  next = if @full is some(above) { above.next_absent(at + 1) } else { at + 1 }
  64 * next + (lowest_zero(@words.get(next) else 0, 0) else panic("that word isn't full"))
}

fn with_bit(word: u64, bit: Int, is_set: Bool) -> u64 {
  require 0 <= bit < 64

  claim every other in 0..64 {
    has_bit(result, other) == if other == bit { is_set } else { has_bit(word, other) }
  }

  if is_set { word | (u64(1) << bit) } else { word & ~(u64(1) << bit) }
}

// Returns the first bit from `from` on that isn't set.
fn lowest_zero(word: u64, from: Int) -> Int? {
  require 0 <= from < 64

  claim if result is some(bit) { from <= bit < 64 and not has_bit(word, bit) }
  claim every bit in 0..64 {
    if from <= bit < (result else 64) { has_bit(word, bit) }
  }

  zeros = ~word >> from
  if zeros == 0 { none } else { from + Int(zeros.trailing_zeros()) }
}
