import ./fixtures { late }

test "a batch is left unlabeled only if it could have had the label" {
  expect Label.of_output(true, true).entered == :organic
  expect Label.of_output(false, true).entered == :left_unlabeled
  expect Label.of_output(false, false).entered == :conventional
  expect Label.of_delivery(false).entered == :conventional
}

test "only a lot that has the label can lose it, and a marking gives it back" {
  entered = each(Entered.all)
  var label = Label { entered }
  label.lose_to(late(0, 3))
  expect not label.is_organic() and label.is_lost() == (entered == :organic)
  label.give()
  expect label.is_organic() and not label.is_lost()
  for source in [1, 2] { label.lose_to(late(source, 3)) }
  expect label == Label { entered, last_change: :taken_by(late(1, 3)) }
}
