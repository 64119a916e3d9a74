// What the postmaster makes of a finished run.
import icons { Icon }
import ../art/stars { Stars }
import ../levels/levels
import ../parts/words { money }
import ../rules/batch { Batch }
import ../rules/bill
import ../workbench/origin { Origin }
import ./placard { Placard }

pub view Verdict(placard: Placard, batch: Batch, score: Int?) {
  live count = batch.shipments.size

  if score is some(total) {
    <div class="verdict won">
      if placard.par is some(par) { <Stars count={bill.stars(total, par)} class="stars"/> }
      <p>
        <b>"All {@count} delivered, for {money(total)}."</b>
        if placard.par is some(par) { " {advice(total, par, placard.origin)}" }
      </p>
      if placard.origin is :numbered(number) and number < levels.all.size {
        <a class="button primary" href="?floor={number + 1}">
          "Next floor"
          <Icon name={icons.arrow_right}/>
        </a>
      } else {
        <a class="button primary" href="./">"All floors"</a>
      }
    </div>
  } else {
    <div class="verdict lost">
      <Icon name={icons.package_x}/>
      <p>
        <b>"{batch.returned_by(batch.end())} of {@count} came back."</b>
        " Pick a parcel in the manifest to see why, and mend its way."
      </p>
    </div>
  }
}

fn advice(total: Int, par: Int, origin: Origin) -> Text {
  if total < par {
    return "You beat the {origin.setter()} by {money(par - total)}!"
  }

  if total == par and origin == :own { return "That's par, and the floor is ready to share." }
  if total == par { return "That's as good as the {origin.setter()}." }
  target = if total <= bill.budget(par) { par } else { bill.budget(par) }
  "Save {money(total - target)} for another star."
}

test "the advice names the next star's price" {
  expect [47, 50, 51, 60, 61].map(total => advice(total, 50, :numbered(1))) == [
    "You beat the postmaster by $3!",
    "That's as good as the postmaster.",
    "Save $1 for another star.",
    "Save $10 for another star.",
    "Save $1 for another star.",
  ]
}
