// These add a grower or a buyer, or amend the one that has `id`.
import unicode { trim }
import ../rules/entries { Entry }
import ../rules/records { Buyer, BuyerId, Grower, GrowerId }
import ../store
import ./dialog_form { DialogForm }

pub view GrowerDialog(id: GrowerId? = none, on.save, on.close) {
  var name: Text? = none
  var village: Text? = none
  var certificate: Text? = none
  live kept = id.map(known => store.current.growers[known]) else Grower { name: "" }
  live grower = Grower {
    name: trim(@name else @kept.name),
    village: trim(@village else @kept.village),
    certificate: trim(@certificate else @kept.certificate),
  }

  live entry = id.map(known => Entry.amend_grower(known, @grower)) else Entry.grower(@grower)

  <DialogForm
    title="Grower"
    accept="Save grower"
    entry={@entry}
    on.save={on.save()}
    on.close={on.close()}
  >
    <Detail label="Grower's name" kept={@kept.name} typed={edit @name}/>
    <Detail label="Village or district" kept={@kept.village} typed={edit @village}/>
    <Detail
      label="Organic certificate number, if any"
      kept={@kept.certificate}
      typed={edit @certificate}
    />
  </DialogForm>
}

pub view BuyerDialog(id: BuyerId? = none, on.save, on.close) {
  var name: Text? = none
  var place: Text? = none
  var contact: Text? = none
  live kept = id.map(known => store.current.buyers[known]) else Buyer { name: "" }
  live buyer = Buyer {
    name: trim(@name else @kept.name),
    place: trim(@place else @kept.place),
    contact: trim(@contact else @kept.contact),
  }

  live entry = id.map(known => Entry.amend_buyer(known, @buyer)) else Entry.buyer(@buyer)

  <DialogForm
    title="Buyer"
    accept="Save buyer"
    entry={@entry}
    on.save={on.save()}
    on.close={on.close()}
  >
    <Detail label="Buyer's name" kept={@kept.name} typed={edit @name}/>
    <Detail label="City or country" kept={@kept.place} typed={edit @place}/>
    <Detail label="Who to contact in a recall" kept={@kept.contact} typed={edit @contact}/>
  </DialogForm>
}

// Until the clerk types in it, a detail follows the book, which another tab may amend meanwhile.
view Detail(label: Str, kept: Str, edit typed: Text?) {
  <label>{label} <input value={@typed else kept} on.input={@typed = value}/></label>
}
