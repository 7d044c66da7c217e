// All that the page says about one lab test, worked out in one place.
import ../rules/book { Book }
import ../rules/holds { RecallLine, Trail, explains, is_held_by, is_suspect }
import ../rules/lab { Inquiry, InquiryId, Reason, RuledOut }
import ../rules/ledger { Ledger }
import ../rules/lineage { descends, flagged }
import ../rules/records { BuyerId, LotId }
import ../rules/shares { Share }
import ../rules/standing { Standing }

// `sources` has the tested lot's ancestors, even those that have been ruled out. `shares` has the
// fraction of each lot that came from the tested one.
pub data Report {
  id: InquiryId,
  inquiry: Inquiry,
  held: List<Bool>,
  standings: List<Standing>,
  shares: List<Share>,
  sources: List<LotId>,
  lines: List<RecallLine>,
}

// Whether the report has all that the test holds, each possible source and each carton to recall.
pub spec fn is_report_of(found: Report, ledger: Ledger, inquiry: Inquiry) -> Bool {
  (lots, tested) = (ledger.lots, inquiry.test.lot)
  found.inquiry == inquiry
    and found.held.size == lots.size
    and (every id in 0..lots.size { found.held[id] == is_held_by(lots, inquiry, id) })
    and (every id in 0..lots.size {
      found.sources.has(id) == (id != tested and descends(lots, tested, id))
    })
    and found.lines.map(line => line.sent)
      == ledger.consignments.filter(sent => is_held_by(lots, inquiry, sent.lot))
    and every line in found.lines { explains(lots, inquiry, line.trail, line.sent.lot) }
}

pub fn Report.new(book: Book, id: InquiryId) -> Report {
  claim id < book.inquiries.size and result.id == id
  claim is_report_of(result, book.ledger, book.inquiries[id])

  Report.of(book.ledger, id, book.inquiries[id])
}

pub fn all_open(book: Book) -> List<Report> {
  // No failed test that still stands is left out.
  claim every id, inquiry in book.inquiries {
    inquiry.is_open()
      == any found in result { found.id == id and is_report_of(found, book.ledger, inquiry) }
  }

  flagged(book.inquiries.map(inquiry => inquiry.is_open())).map(id => Report(book, id))
}

pub fn Report.of(ledger: Ledger, id: InquiryId, inquiry: Inquiry) -> Report {
  claim result.id == id and is_report_of(result, ledger, inquiry)

  (lots, tested) = (ledger.lots, inquiry.test.lot)
  Report {
    id,
    inquiry,
    held: holds.held_by(lots, inquiry),
    standings: standing.in_inquiry(lots, inquiry),
    shares: shares.of_source(lots, tested),
    sources: flagged(lineage.ancestors_of(lots, tested)).filter(lot => lot != tested),
    lines: holds.recall(lots, ledger.consignments, inquiry),
  }
}

// Those who have the failed lot's own fruit come first, since they're the first to ring.
pub fn Report.by_buyer(self) -> Map<BuyerId, List<RecallLine>> {
  // Each buyer with cartons to recall has a group, of all their own lines and nobody else's.
  claim every line in @lines { result.has(line.sent.buyer) }
  claim every buyer, group in result {
    not group.is_empty() and is_permutation(group, @lines.filter(line => line.sent.buyer == buyer))
  }

  @lines.sorted_by(line => not line.is_direct()).group_by(line => line.sent.buyer)
}

pub fn Report.cartons(self) -> Int { @lines.sum(line => line.sent.cartons) }

// Returns none if this test doesn't hold the lot.
pub fn Report.trail_to(self, ledger: Ledger, lot: LotId) -> Trail? {
  claim (result is not none) == is_held_by(ledger.lots, @inquiry, lot)
  claim if result is some(trail) { explains(ledger.lots, @inquiry, trail, lot) }

  if not holds.held_by(ledger.lots, @inquiry)[lot] { return none }
  holds.trail(ledger.lots, @inquiry, lot)
}

// Returns the lots that this test would stop holding if `source` were ruled out.
pub fn Report.freed_by(self, ledger: Ledger, source: LotId, reason: Reason) -> List<LotId> {
  // Those are the held lots that no other suspect reaches.
  claim if is_report_of(self, ledger, @inquiry) and source != @inquiry.test.lot {
    lots = ledger.lots
    every id in 0..lots.size {
      is_reached = any other in 0..lots.size {
        other != source and is_suspect(lots, @inquiry, other) and descends(lots, id, other)
      }

      result.has(id) == (@held[id] and not is_reached)
    }
  }

  narrowed = Inquiry {
    ..@inquiry,
    ruled_out: @inquiry.ruled_out + [RuledOut { lot: source, reason }],
  }

  still_held = holds.held_by(ledger.lots, narrowed)
  flagged(@held).filter(lot => not still_held[lot])
}

pub fn Report.has_told(self, lines: [RecallLine]) -> Bool {
  lines.all(line => @inquiry.told.has(line.sent))
}

// The hold stands for good, but there's nothing more to do once its stock is gone and its buyers
// have been told.
pub fn Report.needs_attention(self, ledger: Ledger) -> Bool {
  claim if is_report_of(self, ledger, @inquiry) {
    has_stock = any id in 0..ledger.lots.size { @held[id] and ledger.stock[id] > 0 }
    has_untold = any line in @lines { not @inquiry.told.has(line.sent) }
    result == (has_stock or has_untold)
  }

  ledger.stock_of(@held) > 0 or not @has_told(@lines)
}
