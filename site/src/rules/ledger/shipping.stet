// Cartons that leave for a buyer.
part of ledger

pub spec fn shipped_from(consignments: [Consignment], id: Int) -> Int {
  consignments.sum(sent => if sent.lot == id { sent.grams } else { 0 })
}

pub fn Ledger.ship(edit self, shipment: Shipment) {
  claim succeeds == can_ship(old self, shipment)
  claim if fails { identical(self, old self) }
  claim @lots == old @lots and @deliveries == old @deliveries and @steps == old @steps
  claim @waste == old @waste and @late_tip_backs == old @late_tip_backs
  claim @markings == old @markings

  claim if succeeds { is_drawn(old @stock, @stock, shipment.portions) }

  // Each portion is written down against its buyer, and no earlier consignment changes.
  claim @consignments[..old @consignments.size] == old @consignments
  claim if succeeds {
    @consignments.size == old @consignments.size + shipment.portions.size
      and every i, portion in shipment.portions {
        sent = @consignments[old @consignments.size + i]
        sent.buyer == shipment.buyer and sent.lot == portion.lot and sent.grams == portion.grams
      }
  }

  claim if succeeds {
    @consignments.map(as_shipped)
      == (old @consignments).map(as_shipped) + shipped_by(:shipment(shipment))
  }

  // It leaves with the label that its lot has now.
  claim every sent in @consignments[old @consignments.size..] {
    sent.is_organic == @lots[sent.lot].is_organic()
  }

  // Its carton numbers run on from the last that left the lot, whether to a buyer or into a step.
  claim every sent in @consignments[old @consignments.size..] {
    is_next(sent, @lots[sent.lot], (old @stock)[sent.lot])
  }

  @check_available(shipment.portions, shipment.date)
  leaving = shipment.portions.map(portion => @consignment_of(shipment, portion))
  draw(edit @stock, shipment.portions)
  @consignments.append(leaving)
}

fn Ledger.consignment_of(self, shipment: Shipment, portion: Portion) -> Consignment {
  claim if succeeds and is_whole(@lots[portion.lot], portion.grams) {
    is_next(result, @lots[portion.lot], @stock[portion.lot])
  }

  Consignment {
    date: shipment.date,
    buyer: shipment.buyer,
    reference: shipment.reference,
    lot: portion.lot,
    grams: portion.grams,
    first_carton: @next_carton(portion.lot) else fail Refusal.not_boxed(portion.lot),
    cartons: @lots[portion.lot].cartons_in(portion.grams) else fail Refusal.not_boxed(portion.lot),
    is_organic: @lots[portion.lot].is_organic(),
  }
}
