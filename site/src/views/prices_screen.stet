// The shop's price list.
import widgets/dialog
import ../price_list
import ../rules/work { Work }

pub view PricesScreen() {
  <div class="stack prices">
    <div class="row">
      <p class="muted">
        "These start as sample prices. Change them to your own, and this browser keeps them."
      </p>
      <button class="end" disabled={price_list.prices.own.is_empty()} on.click={reset()}>
        "Reset prices"
      </button>
    </div>
    <div class="columns">
      <PriceGroup title="Seams and hems" works={Work.all.filter(work => not work.is_extra)}/>
      <PriceGroup title="Work that follows" works={Work.all.filter(work => work.is_extra)}/>
    </div>
  </div>
}

action reset() {
  skip if running

  if await dialog.confirm("Go back to the sample prices?", accept: "Reset", is_destructive: true) {
    price_list.reset()
  }
}

view PriceGroup(title: Str, works: [Work]) {
  <section class="card stack">
    <h2>{title}</h2>
    for work in works {
      <label>
        {work.label}
        <span class="input">
          "$"
          <input
            inputmode="decimal"
            aria-label={work.label}
            value={price_list.prices.price(work)}
            on.change={price_list.set(work, value)}
          />
        </span>
      </label>
    }
  </section>
}
