// These add a grower or a buyer, or amend the one that has `id`.
import unicode { trim }
import ../rules/entries { Entry }
import ../rules/records { Buyer, BuyerId, Grower, GrowerId }
import ../store
import ./dialog_form { DialogForm }

pub view GrowerDialog(id: GrowerId? = none, on.save, on.close) {
  var typed = id.map(known => store.current.growers[known]) else Grower { name: "" }
  live grower = Grower {
    name: trim(@typed.name),
    village: trim(@typed.village),
    certificate: trim(@typed.certificate),
  }

  live entry = id.map(known => Entry.amend_grower(known, @grower)) else Entry.grower(@grower)

  <DialogForm
    title="Grower"
    accept="Save grower"
    entry={@entry}
    on.save={on.save()}
    on.close={on.close()}
  >
    <label>"Grower's name" <input value={edit @typed.name}/></label>
    <label>"Village or district" <input value={edit @typed.village}/></label>
    <label>"Organic certificate number, if any" <input value={edit @typed.certificate}/></label>
  </DialogForm>
}

pub view BuyerDialog(id: BuyerId? = none, on.save, on.close) {
  var typed = id.map(known => store.current.buyers[known]) else Buyer { name: "" }
  live buyer = Buyer {
    name: trim(@typed.name),
    place: trim(@typed.place),
    contact: trim(@typed.contact),
  }

  live entry = id.map(known => Entry.amend_buyer(known, @buyer)) else Entry.buyer(@buyer)

  <DialogForm
    title="Buyer"
    accept="Save buyer"
    entry={@entry}
    on.save={on.save()}
    on.close={on.close()}
  >
    <label>"Buyer's name" <input value={edit @typed.name}/></label>
    <label>"City or country" <input value={edit @typed.place}/></label>
    <label>"Who to contact in a recall" <input value={edit @typed.contact}/></label>
  </DialogForm>
}
