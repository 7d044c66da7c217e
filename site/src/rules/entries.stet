import time { Date }
import ./lab { InquiryId, LabTest, Reason }
import ./records {
  Buyer, BuyerId, Delivery, Grower, GrowerId, LateTipBack, LotId, Marking, Portion, Shipment, Step,
}

// One line of the book. Only the entries are saved, and all else is worked out from them.
pub type Entry =
  | grower(Grower)
  | amend_grower(id: GrowerId, grower: Grower)
  | buyer(Buyer)
  | amend_buyer(id: BuyerId, buyer: Buyer)
  | delivery(Delivery)
  | step(Step)
  | shipment(Shipment)
  | lab_test(LabTest)
  | rule_out(inquiry: InquiryId, lot: LotId, reason: Reason)
  | suspect_again(inquiry: InquiryId, lot: LotId, date: Date)
  | tell(inquiry: InquiryId, buyer: BuyerId, date: Date)
  | withdraw(inquiry: InquiryId, reason: Reason)
  | late_tip_back(LateTipBack)
  | marking(Marking)

// Returns the portions that the entry may only take if they aren't on hold. Held fruit can always
// be written off, since nothing is made from it.
pub fn Entry.needs_free(self) -> List<Portion> {
  match self {
    :step(step) if not step.despite_hold and step.kind != :write_off => step.inputs
    :shipment(shipment) if not shipment.despite_hold => shipment.portions
    else => []
  }
}

pub fn Entry.is_despite_hold(self) -> Bool {
  match self {
    :step(step) => step.despite_hold
    :shipment(shipment) => shipment.despite_hold
    else => false
  }
}
