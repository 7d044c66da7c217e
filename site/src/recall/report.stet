// All that the page says about one lab test, worked out in one place.
import ../rules/book { Book }
import ../rules/holds { RecallLine }
import ../rules/lab { Inquiry, InquiryId }
import ../rules/lineage { marked }
import ../rules/records { BuyerId, LotId }
import ../rules/shares
import ../rules/standing { Standing }

// `sources` has the tested lot's ancestors, even those that have been ruled out. `shares` has the
// fraction of each lot that came from the tested one.
pub data Report {
  id: InquiryId,
  inquiry: Inquiry,
  held: List<Bool>,
  standings: List<Standing>,
  shares: List<F64>,
  sources: List<LotId>,
  lines: List<RecallLine>,
}

pub fn Report.new(register: Book, id: InquiryId) -> Report {
  (inquiry, lots) = (register.inquiries[id], register.ledger.lots)
  tested = inquiry.test.lot
  Report {
    id,
    inquiry,
    held: holds.held_by(lots, inquiry),
    standings: standing.in_inquiry(lots, inquiry),
    shares: shares.of_source(lots, tested),
    sources: marked(lineage.ancestors_of(lots, tested)).filter(lot => lot != tested),
    lines: holds.recall(lots, register.ledger.consignments, inquiry),
  }
}

// Those who have the failed lot's own fruit come first, since they're the first to ring.
pub fn Report.by_buyer(self) -> Map<BuyerId, List<RecallLine>> {
  var groups = Map<BuyerId, List<RecallLine>>()
  for line in @lines.sorted_by(line => not line.is_direct()) {
    groups.get_or_insert(line.sent.buyer, []).push(line)
  }

  groups
}

pub fn Report.cartons(self) -> Int { @lines.sum(line => line.sent.cartons) }
