// The order's ticket, which follows the cooking and then gives the verdict.
import ../kitchen/judge { Fault, Marks }
import ../kitchen/plate { Verdict, saucer_at, saucer_radius, serving_place }
import ../rules/batch { Tally }
import ./status { Status, in_grams }

pub view Ticket(status: Status) {
  <aside class="ticket" aria-label="The order">
    <hgroup>
      <h2>{status.dish.title}</h2>
      <p class="request">{status.request.label}</p>
    </hgroup>
    match status.stage {
      :cooking(progress) => {
        <Meters marks={progress.marks}/>
        <dl class="weights">
          <Weight label="Put on" milligrams={progress.put_on}/>
          <Weight label="{progress.pieces} pieces" milligrams={progress.weight}/>
          <Weight label="Tasted" milligrams={progress.tasted}/>
        </dl>
        <GravyWeights tally={progress.gravy}/>
      }
      :served(verdict) => {
        stars = verdict.marks.stars()
        <Meters marks={verdict.marks}/>
        <dl class="weights">
          <Weight label="Served" milligrams={verdict.served}/>
          <Weight label="Picked out" milligrams={verdict.picked.sum()}/>
          <Weight label="Tasted" milligrams={verdict.tasted}/>
        </dl>
        <GravyWeights tally={verdict.gravy}/>
        <div class="verdict">
          <span class="stars" role="img" aria-label="{stars} of 5 stars">
            {"★".repeat(stars) + "☆".repeat(5 - stars)}
          </span>
          <strong>"{verdict.marks.overall()} out of 100"</strong>
        </div>
      }
    }
  </aside>
}

view Meters(marks: Marks) {
  <div class="meters">
    <Meter label="Even size" mark={marks.size}/>
    <Meter label="Mixing" mark={marks.mixing}/>
    <Meter label="Browning" mark={marks.browning}/>
    <Meter label="Gravy" mark={marks.gravy}/>
  </div>
}

view Meter(label: Str, mark: Int) {
  <div class="meter">
    <span>"{label} "</span>
    <b>"{mark}"</b>
    <div class="track"><div style.translate="{mark - 100}%"></div></div>
  </div>
}

view GravyWeights(tally: Tally) {
  <dl class="gravy" aria-label="Gravy">
    <Weight label="Gravy poured" milligrams={tally.poured}/>
    <Weight label="In the food" milligrams={tally.in_food}/>
    <Weight label="On the steel" milligrams={tally.on_steel}/>
    <Weight label="Boiled off" milligrams={tally.boiled_off}/>
  </dl>
}

view Weight(label: Str, milligrams: Int) {
  <dt>{label}</dt>
  <dd>{in_grams(milligrams)}</dd>
}

pub view Hint(status: Status) {
  <p class="hint" role="status">{status.hint()}</p>
}

pub view SaucerLabels(verdict: Verdict) {
  // One percent of this box is a millimeter on the counter.
  <ul class="saucers" aria-label="Picked out">
    for fault in Fault.all {
      at = saucer_at(fault) - serving_place
      <li style.left="{at.x}%" style.top="{at.y + saucer_radius}%">
        "{fault.label}: {in_grams(verdict.picked[Int(fault)])}"
      </li>
    }
  </ul>
}
