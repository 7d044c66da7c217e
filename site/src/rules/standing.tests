import ./fixtures { failed_test, family_book }

test "a lot keeps its most serious standing, whichever test came first" {
  var tested = family_book()
  tested.record(:lab_test(failed_test(5)))
  tested.record(:lab_test(failed_test(4)))
  expect overall(tested)
    == [:related, :related, :clear, :related, :failed, :failed, :direct, :direct, :related, :clear]
}
