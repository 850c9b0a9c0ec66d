// The quote, with the reason for each charge.
import ../rules/plan { Plan }
import ../words/quote_words { money, total_label, why_charged, zone_list }

pub view Receipt(plan: Plan) {
  live left_out = plan.findings.filter(it => it.spread is none).map(it => it.complaint.zone)

  if not plan.quote.charges.is_empty() {
    <div class="receipt">
      <h3>"Quote"</h3>
      <ul>
        for charge in plan.quote.charges {
          <li>
            <div>
              <span class="work">{charge.work.label}</span>
              <small class="muted">{why_charged(charge)}</small>
            </div>
            <span class="price">{money(charge.price)}</span>
          </li>
        }
      </ul>
      <p class="total">"{total_label(plan)} " <span>{money(plan.quote.total())}</span></p>
      if not @left_out.is_empty() {
        <p class="left-out muted">"This doesn't cover the {zone_list(@left_out)}."</p>
      }
    </div>
  }
}
