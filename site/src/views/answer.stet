// The answer for the whole job, and for each complaint.
import icons { Icon }
import ../rules/concern { Verdict }
import ../rules/finding { Finding }
import ../rules/garment { Zone }
import ../rules/length { Quarters, quarter_inches }
import ../rules/plan { Plan }
import ../rules/spread { Spread }
import ../words/answer_words { change_label, explain, verdict_label, what_to_say }
import ../words/pin_words { effect_label, move_label, seams_label }
import ../words/quote_words { money, total_label }

pub view Headline(plan: Plan) {
  live verdict = plan.verdict()

  <div class="headline" role="status" data-verdict={@verdict.name}>
    match @verdict {
      :yes => <Icon name={icons.circle_check}/>
      :ask => <Icon name={icons.phone}/>
      :unfinished => <Icon name={icons.ruler}/>
      :no => <Icon name={icons.circle_x}/>
    }
    <div>
      <h2>{verdict_label(@verdict)}</h2>
      <p>{what_to_say(plan)}</p>
    </div>
    if not plan.quote.charges.is_empty() {
      <p class="sum">
        <small>{total_label(plan)}</small><strong>{money(plan.quote.total())}</strong>
      </p>
    }
  </div>
}

pub view Findings(plan: Plan, on.settle: (Zone, Quarters)) {
  for finding in plan.findings key finding.complaint.zone {
    <FindingCard finding={finding}>
      if finding.offer is some(offer) {
        <button on.click={on.settle((finding.complaint.zone, offer))}>
          "Settle for {quarter_inches(offer)}"
        </button>
      }
    </FindingCard>
  }
}

pub view FindingCard(finding: Finding, children: view()) {
  <article class="finding" data-verdict={finding.verdict.name}>
    <header>
      <h3>{change_label(finding.complaint)}</h3>
      <VerdictBadge verdict={finding.verdict}/>
    </header>
    for at, concern in finding.reasons() key at { <p class="reason">{explain(concern)}</p> }
    if finding.spread is some(spread) { <PinList spread={spread}/> }
    children()
  </article>
}

pub view VerdictBadge(verdict: Verdict) {
  <span class="verdict" data-verdict={verdict.name}>{verdict_label(verdict)}</span>
}

// A pair is pinned alike, so it takes one line.
view PinList(spread: Spread) {
  <ul class="pins">
    for pin in spread.pins.filter(it => it.spot.side != :right) key pin.spot.seam {
      <li>
        <span>"{seams_label(pin)}, " <strong>{move_label(pin, spread.complaint)}</strong></span>
        <span class="muted">" {effect_label(pin, spread.complaint)}"</span>
      </li>
    }
  </ul>
}
