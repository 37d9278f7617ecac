test "readings are taken again only while one is over the limit, and each keeps its lowest" {
  runs: List<List<F64>> = [[9.0, 1.0], [2.0, 8.0], [0.0, 0.0]]
  (limit, tries, expected) = each((9.0, 3, 9.0), (5.0, 3, 2.0), (1.0, 3, 0.0), (1.0, 2, 2.0))
  var taken = 0
  worst = worst_reading(limit, tries, () => {
    taken += 1
    runs[taken - 1]
  })

  expect worst == expected
}
