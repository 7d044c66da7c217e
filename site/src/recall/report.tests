import ../rules/fixtures { august, blend, failed_test, family_book, shipment }
import ../rules/records { Step }

test "a recall needs attention until its stock is gone and its buyers are told" {
  var book = family_book()
  book.record(:shipment(shipment(9, 400)))
  book.record(:lab_test(failed_test(9)))
  (is_told, is_destroyed) = (each(false, true), each(false, true))
  if is_told { book.record(:tell(0, 0, august(21))) }
  if is_destroyed {
    book.record(:step(Step { ..blend([(2, 600)], [], loss: 600), kind: :write_off }))
  }

  expect Report(book, 0).needs_attention(book.ledger) != (is_told and is_destroyed)
}
