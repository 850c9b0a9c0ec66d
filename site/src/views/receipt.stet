// The quote, with the reason for each charge.
import ../rules/promise { Promise }
import ../rules/quote { Price }
import ../words/phrases { zone_list }
import ../words/quote_words { money, total_label, what_is_left_out, why_charged }

// `is_reworked` keeps an outdated ticket's sum from being taken for the total that it promised.
pub view Receipt(promised: Promise, is_reworked: Bool = false) {
  live summary = promised.summary()
  live left_out = promised.outcomes.filter(it => it.pins.is_empty()).map(it => it.zone)

  if @summary.total is some(total) {
    <div class="receipt">
      <h3>"Quote"</h3>
      <ul>
        for charge in promised.charges {
          <Line work={charge.work.label} why={why_charged(charge)} price={charge.price}/>
        }
        for extra in promised.extras {
          <Line work="Tailor's work" why="For the {zone_list([extra.zone])}" price={extra.price}/>
        }
      </ul>
      <p class="total">
        "{total_label(@summary.verdicts)} "
        if is_reworked { "by today's rules " }
        <span>{money(total)}</span>
      </p>
      if not @left_out.is_empty() {
        <p class="left-out muted">{what_is_left_out(@left_out)}</p>
      }
    </div>
  }
}

view Line(work: Str, why: Str, price: Price) {
  <li>
    <div>
      <span class="work">{work}</span>
      <small class="muted">{why}</small>
    </div>
    <span class="price">{money(price)}</span>
  </li>
}
