test "a number is reused, and its old Id finds nothing" {
  var names = Registry<Text>.new()
  first = names.add(number => "first {number}") else panic("there's room")
  kept = names.add(number => "kept {number}") else panic("there's room")
  names.remove(first)
  expect names.get(first) is none

  second = names.add(number => "second {number}") else panic("there's room")
  expect names.get(first) is none
  expect names.get(second) == "second 0" and names.get(kept) == "kept 1"
  expect names.id_of(0) == second
}
