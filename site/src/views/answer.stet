// The answer for the whole job, and for each complaint.
import icons { Icon }
import ../rules/concern { Verdict }
import ../rules/garment { Zone }
import ../rules/length { Quarters, quarter_inches }
import ../rules/notice { Notice }
import ../rules/plan { overall }
import ../rules/promise { Outcome, Summary }
import ../words/answer_words { change_label, explain, notice_label, verdict_label, what_to_say }
import ../words/pin_words { Fastener, effect_label, move_label, seams_label, warning_about }
import ../words/quote_words { money, total_label }
import ../words/ruling_words { decision_label, what_has_lapsed }

pub view Headline(
  summary: Summary,
  outcomes: [Outcome],
  fastener: Fastener,
  to_check: [Text] = [],
) {
  live verdict = overall(summary.verdicts)

  <div class="lead">
    <div class="headline" role="status" data-verdict={@verdict.name}>
      match @verdict {
        :yes => <Icon name={icons.circle_check}/>
        :ask => <Icon name={icons.phone}/>
        :unfinished => <Icon name={icons.ruler}/>
        :no => <Icon name={icons.circle_x}/>
      }
      <div>
        <h2>{verdict_label(@verdict)}</h2>
        <p>{what_to_say(summary.verdicts, outcomes, to_check, fastener)}</p>
      </div>
      if summary.total is some(total) {
        <p class="sum">
          <small>{total_label(summary.verdicts)}</small><strong>{money(total)}</strong>
        </p>
      }
    </div>
    if warning_about(fastener, outcomes) is some(warning) {
      <p class="clips" role="status"><Icon name={icons.triangle_alert}/>{warning}</p>
    }
  </div>
}

pub view Findings(outcomes: [Outcome], on.settle: (Zone, Quarters)) {
  for outcome in outcomes {
    <FindingCard outcome={outcome}>
      if outcome.offer is some(offer) {
        <button on.click={on.settle((outcome.zone, offer))}>
          "Settle for {quarter_inches(offer)}"
        </button>
      }
    </FindingCard>
  }
}

pub view FindingCard(outcome: Outcome, children: view()) {
  <article class="finding" data-verdict={outcome.verdict.name}>
    <header>
      <h3>{change_label(outcome)}</h3>
      <VerdictBadge verdict={outcome.verdict}/>
    </header>
    if outcome.ruling is some(ruling) {
      <p class="ruling">
        <strong>{decision_label(ruling.decision)}</strong>
        if not ruling.remark.is_empty() { " “{ruling.remark}”" }
      </p>
    }
    for at, concern in outcome.reasons key at { <p class="reason">{explain(concern)}</p> }
    if not outcome.pins.is_empty() { <PinList outcome={outcome}/> }
    children()
  </article>
}

pub view Notices(notices: [Notice]) {
  for notice in notices {
    <p class="piecing"><Icon name={icons.info}/>{notice_label(notice)}</p>
  }
}

pub view Lapses(zones: [Zone]) {
  for zone in zones {
    <p class="lapsed alert warning" role="status">{what_has_lapsed(zone)}</p>
  }
}

pub view VerdictBadge(verdict: Verdict) {
  <span class="verdict" data-verdict={verdict.name}>{verdict_label(verdict)}</span>
}

// A pair is pinned alike, so it takes one line.
view PinList(outcome: Outcome) {
  <ul class="pins">
    for pin in outcome.pins.filter(it => it.spot.side != :right) key pin.spot.seam {
      <li>
        <span>"{seams_label(pin)}, " <strong>{move_label(pin, outcome)}</strong></span>
        <span class="muted">" {effect_label(pin, outcome)}"</span>
      </li>
    }
  </ul>
}
