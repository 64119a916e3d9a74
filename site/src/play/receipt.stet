// The bill, which grows as the batch runs.
import ../parts/words
import ../rules/bill { Bill }

pub view Receipt(charges: Bill) {
  <section class="receipt light" aria-label="Bill">
    <dl>
      <Charge title="Machines" detail={machines(charges)} amount={charges.for_machines()}/>
      <Charge
        title="Paper"
        detail="{charges.sheets.with_noun("sheet", "sheets")} at {words.money(bill.sheet_price)}"
        amount={charges.for_paper()}
      />
      <Charge
        title="Returns"
        detail="{charges.returns.with_noun("parcel", "parcels")} at {words.money(bill.return_fee)}"
        amount={charges.for_returns()}
      />
      <div class="total"><dt>"Total"</dt><dd>{words.money(charges.total())}</dd></div>
    </dl>
  </section>
}

view Charge(title: Str, detail: Str, amount: Int) {
  <div><dt><b>{title}</b> <small>{detail}</small></dt><dd>{words.money(amount)}</dd></div>
}

fn machines(charges: Bill) -> Text {
  kinds = [
    (charges.belts, "belt", "belts"),
    (charges.wrappers, "wrapper", "wrappers"),
    (charges.unwrappers, "unwrapper", "unwrappers"),
    (charges.switches, "switch", "switches"),
  ]

  built = kinds.filter(kind => kind.0 > 0).map(((count, one, many)) => count.with_noun(one, many))
  if built.is_empty() { return "none yet" }

  // A line shouldn't break between a number and its noun.
  built.map(item => item.replace(" ", "\u{a0}")).join(", ")
}
