test "each repeat of a mistake costs more" {
  var chef = Chef.new(), tempers = List<Int>()
  for step in 1..=3 {
    _ = chef.complain(:burnt, "the butter", step, step)
    tempers.push(chef.temper)
  }

  expect tempers == [3, 9, 18] and chef.mood() == :boiling
}

test "one instruction is blamed once for one kind of trouble" {
  var chef = Chef.new()
  expect chef.complain(:burnt, "the butter", 1, 2) is not none
  expect chef.complain(:burnt, "the onion", 1, 3) is none
  expect chef.complain(:curdled, "the milk", 1, 3) is not none
}

test "a sauce wins him over, but only once" {
  var chef = Chef.new()
  _ = chef.complain(:burnt, "the butter", 1, 1)
  expect chef.admire(:bechamel) and chef.mood() == :won_over
  expect not chef.admire(:bechamel) and chef.temper == -2
}
