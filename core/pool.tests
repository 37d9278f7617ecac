test "blocks keep their bytes as a pool shrinks and grows past the end of a chunk" {
  var pool = Pool.new()
  for block in 1..=u32(chunk_blocks + 1) {
    pool.add_zeros()
    pool.at(block).bytes.store_le32(0, block)
  }

  kept = each(1, chunk_blocks - 1, chunk_blocks, chunk_blocks + 1)
  while pool.size > kept { pool.remove_last() }
  while pool.size < chunk_blocks + 2 { pool.add_zeros() }
  for block in 0..u32(pool.size) {
    expect pool.at(block).bytes.load_le32(0) == if block < kept { block } else { 0 }
  }
}
