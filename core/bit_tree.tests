test "the one number that's absent is found from anywhere before it, through four levels" {
  limit = each(1, 64, 65, 4096, 4097, 262_145)
  var set = BitTree.new(limit)
  for n in 0..limit { set.put(n, true) }
  numbers = [0, 1, 63, 64, 4095, 4096, 200_000, 262_143, 262_144].filter(n => n < limit)
  for absent in numbers {
    set.put(absent, false)
    for from in numbers {
      expect set.next_absent(from) == if from <= absent { absent } else { limit }
    }

    set.put(absent, true)
  }
}
