// Where the tailor rules on what the page left to them.
import json
import ../outbox
import ../rules/garment { Zone }
import ../rules/promise { Outcome, Promise }
import ../rules/quote { Price }
import ../rules/ruling { Decision, Referral, Ruling }
import ../rules/ticket { Ticket }
import ../shop
import ../words/answer_words { explain }
import ../words/pin_words { Fastener }
import ../words/ruling_words {
  changes_since, price_is_needed, rules_have_changed, ticket_is_too_old, what_is_missing,
}

pub view TailorsControls(number: Int, ticket: Ticket, outcome: Outcome) {
  live referral = ticket.referral(outcome.zone)

  if @referral is some(referral) {
    // What was typed for one change mustn't be saved for another, if the clerk updates it
    // meanwhile.
    <Controls
      key={json.encode(referral)}
      referral={referral}
      outcome={outcome}
      on.rule={shop.set_ruling(outbox.bookmark(number), outcome.zone, value)}
    />
  } else if not ticket.predates_saved_pins()
      and (outcome.verdict == :ask or outcome.ruling is not none) {
    <p class="update-first muted">{rules_have_changed}</p>
  }
}

pub view OldTicketNotice() {
  <p class="update-first alert">{ticket_is_too_old}</p>
}

pub view ChangesSince(earlier: Promise, now: Promise, fastener: Fastener) {
  live lines = changes_since(earlier, now, fastener)

  if not @lines.is_empty() {
    <div class="since" role="status">
      <strong>"Changed since the clerk saved it"</strong>
      for line in @lines { <p>{line}</p> }
    </div>
  }
}

view Controls(referral: Referral, outcome: Outcome, on.rule: Ruling?) {
  var is_changing = false
  live zone = outcome.zone

  fn rule(ruling: Ruling?) {
    @is_changing = false
    on.rule(ruling)
  }

  <div class="controls" role="group" aria-label="{@zone.label}: the tailor's answer" tabindex="-1">
    if outcome.verdict == :ask or @is_changing {
      <RulingForm referral={referral} outcome={outcome} on.rule={rule(value)}>
        if outcome.verdict != :ask {
          <button type="button" class="ghost" on.click={@is_changing = false}>"Cancel"</button>
        }
      </RulingForm>
    } else {
      label = if outcome.ruling is none { "Answer anyway" } else { "Change the answer" }
      <div class="row">
        <button aria-label="{@zone.label}: {label}" on.click={@is_changing = true}>{label}</button>
        if outcome.ruling is not none {
          <button aria-label="{@zone.label}: Withdraw" on.click={rule(none)}>"Withdraw"</button>
        }
      </div>
    }
  </div>
}

view RulingForm(referral: Referral, outcome: Outcome, on.rule: Ruling, children: view()) {
  var remark = outcome.ruling?.remark else ""
  var extra: Price? = if outcome.ruling?.decision is some(:yes(price)) { price } else { none }
  var was_refused = false
  live zone = outcome.zone
  live lacks_price = @was_refused and @extra is none

  fn say(decision: Decision) {
    on.rule(Ruling { referral, decision, remark: @remark.trim() })
  }

  <form
    novalidate
    on.submit={if @extra is some(price) { say(:yes(price)) } else { @was_refused = true }}
  >
    <h4>"The tailor's answer"</h4>

    // A yes settles these too, though another ruling has taken them off the ticket.
    for at, reason in referral.reasons.filter(it => not outcome.reasons.has(it)) key at {
      <p class="asked muted">"First asked because: {explain(reason)}"</p>
    }
    <label>
      "Remark (optional)"
      <textarea aria-label="{@zone.label}: Remark" rows="1" value={edit @remark}></textarea>
    </label>
    if referral.allows_yes() {
      <label>
        "Extra price, for a yes"
        <span class="input">
          "$"
          <input
            inputmode="decimal"
            autocomplete="off"
            aria-label="{@zone.label}: Extra price"
            aria-invalid={@lacks_price}
            value={edit @extra}
          />
        </span>
      </label>
      if @lacks_price {
        <p class="no-price danger" role="alert">{price_is_needed}</p>
      }
    } else {
      <p class="missing">{what_is_missing(referral)}</p>
    }
    <div class="row">
      <button aria-label="{@zone.label}: Say yes" disabled={not referral.allows_yes()}>
        "Say yes"
      </button>
      <button type="button" aria-label="{@zone.label}: Say no" on.click={say(:no)}>"Say no"</button>
      children()
    </div>
  </form>
}
