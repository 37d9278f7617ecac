// The bytes of simulated physical memory. A frame takes real memory only once it's written to, so
// a simulation can install far more than its host has.

pub const frame_size = 4096

const zeros = [u8(0); frame_size]

pub type Ram { frames: List<Box<[u8; frame_size]>?> }

pub fn Ram.new(frame_count: Size) -> Ram { Ram { frames: List.filled(frame_count, none) } }

pub fn Ram.bytes(self, frame: u32) -> [u8] {
  if @frames[frame] is some(written) { written.value[..] } else { zeros[..] }
}

pub inline fn Ram.read(self, frame: u32, offset: Int, edit buffer: [u8]) {
  copy_bytes(@bytes(frame)[offset..offset + buffer.size], edit buffer)
}

pub inline fn Ram.write(edit self, frame: u32, offset: Int, bytes: [u8]) {
  require 0 <= offset <= frame_size - bytes.size

  if @frames[frame] is none { @frames[frame] = Box.of(zeros) }
  edit contents = @frames[frame] else panic("it was just allocated")
  copy_bytes(bytes, edit contents.value[offset..offset + bytes.size])
}

pub fn Ram.wipe(edit self, frame: u32) { @frames[frame] = none }

// Most copies are of a word or less, which takes a few overlapping moves and no call.
inline fn copy_bytes(from: [u8], edit to: [u8]) {
  require from.size == to.size

  size = from.size
  if 4 <= size <= 8 {
    to.store_le32(0, from.load_le32(0))
    to.store_le32(size - 4, from.load_le32(size - 4))
  } else if 1 <= size <= 3 {
    to[0] = from[0]
    to[size / 2] = from[size / 2]
    to[size - 1] = from[size - 1]
  } else {
    to.copy_from(from)
  }
}
