// The bytes of simulated physical memory. A frame takes real memory only once it's written to, so
// a simulation can install far more than its host has.

pub const frame_size = 4096

const zeros = [u8(0); frame_size]

pub type Ram { frames: List<Box<[u8; frame_size]>?> }

pub fn Ram.new(frame_count: Size) -> Ram { Ram { frames: List.filled(frame_count, none) } }

pub fn Ram.bytes(self, frame: u32) -> [u8] {
  if @frames[frame] is some(written) { written.value[..] } else { zeros[..] }
}

pub fn Ram.write(edit self, frame: u32, offset: Int, bytes: [u8]) {
  require 0 <= offset <= frame_size - bytes.size

  var contents = @frames[frame].take() else Box.of(zeros)
  contents.value[offset..offset + bytes.size].copy_from(bytes)
  @frames[frame] = contents
}

pub fn Ram.wipe(edit self, frame: u32) { @frames[frame] = none }
