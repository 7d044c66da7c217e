// All that the page says about one lab test, worked out in one place.
import ../rules/book { Book }
import ../rules/holds { RecallLine, Trail }
import ../rules/lab { Inquiry, InquiryId, Reason, RuledOut }
import ../rules/ledger { Ledger }
import ../rules/lineage { marked }
import ../rules/records { BuyerId, LotId }
import ../rules/shares
import ../rules/standing { Standing }

// `sources` has the tested lot's ancestors, even those that have been ruled out. `shares` has the
// fraction of each lot that came from the tested one.
pub data Report {
  id: InquiryId,
  inquiry: Inquiry,
  held: List<Bool>,
  standings: List<Standing>,
  shares: List<F64>,
  sources: List<LotId>,
  lines: List<RecallLine>,
}

pub fn Report.new(register: Book, id: InquiryId) -> Report {
  Report.of(register.ledger, id, register.inquiries[id])
}

pub fn all_open(register: Book) -> List<Report> {
  marked(register.inquiries.map(inquiry => inquiry.is_open())).map(id => Report(register, id))
}

pub fn Report.of(account: Ledger, id: InquiryId, inquiry: Inquiry) -> Report {
  (lots, tested) = (account.lots, inquiry.test.lot)
  Report {
    id,
    inquiry,
    held: holds.held_by(lots, inquiry),
    standings: standing.in_inquiry(lots, inquiry),
    shares: shares.of_source(lots, tested),
    sources: marked(lineage.ancestors_of(lots, tested)).filter(lot => lot != tested),
    lines: holds.recall(lots, account.consignments, inquiry),
  }
}

// Those who have the failed lot's own fruit come first, since they're the first to ring.
pub fn Report.by_buyer(self) -> Map<BuyerId, List<RecallLine>> {
  var groups = Map<BuyerId, List<RecallLine>>()
  for line in @lines.sorted_by(line => not line.is_direct()) {
    groups.get_or_insert(line.sent.buyer, []).push(line)
  }

  groups
}

pub fn Report.cartons(self) -> Int { @lines.sum(line => line.sent.cartons) }

// Returns none if this test doesn't hold the lot.
pub fn Report.trail_to(self, account: Ledger, lot: LotId) -> Trail? {
  if not holds.held_by(account.lots, @inquiry)[lot] { return none }
  holds.trail(account.lots, @inquiry, lot)
}

// Returns the lots that this test would stop holding if `source` were ruled out.
pub fn Report.freed_by(self, account: Ledger, source: LotId, reason: Reason) -> List<LotId> {
  narrowed = Inquiry {
    ..@inquiry,
    ruled_out: @inquiry.ruled_out + [RuledOut { lot: source, reason }],
  }

  still_held = holds.held_by(account.lots, narrowed)
  marked(@held).filter(lot => not still_held[lot])
}

pub fn Report.has_told(self, lines: [RecallLine]) -> Bool {
  lines.all(line => @inquiry.told.has(line.sent))
}

// The hold stands for good, but there's nothing more to do once its stock is gone and its buyers
// have been told.
pub fn Report.needs_attention(self, account: Ledger) -> Bool {
  account.stock_of(@held) > 0 or not @has_told(@lines)
}
