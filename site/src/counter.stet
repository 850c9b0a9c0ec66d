// The interview that's under way.
import json { Json }
import storage
import widgets/toasts
import ./outbox
import ./price_list
import ./rules/complaint { Reading }
import ./rules/feature { Feature, Question }
import ./rules/garment { Direction, Garment, Spot, Zone }
import ./rules/job { Job }
import ./rules/length { Quarters }
import ./rules/original { Original }
import ./rules/plan { Plan }
import ./rules/promise { Promise }
import ./rules/ticket { Customer, Ticket }
import ./screens
import ./shop
import ./words/saving_words { interview_was_cleared }

data Draft is Json {
  job: Job = Job {},
  customer: Customer = Customer {},
  original: Original? = none,
}

// A customer's details count even while their fields are hidden, as after a change of garment.
fn Draft.is_blank(self) -> Bool { @job.entries.is_empty() and @customer == Customer {} }

// Each tab has an interview of its own, which outlasts a reload.
live saved = storage.slot("interview", Draft {}, area: :tab)

pub live job = @saved.value.job
pub live customer = @saved.value.customer
pub live is_blank = @saved.value.is_blank()
pub live revised_number = @saved.value.original.map(it => outbox.number_at(it.bookmark))
live prices = @saved.value.original?.prices else price_list.prices

// The plan counts those of the tailor's rulings that still stand.
live rulings = @saved.value.original?.rulings() else []
pub live plan = Plan(@job, @prices, rulings: @rulings)
pub live promised = Promise(@plan)
pub live lapsed = @rulings.filter(it => not @promised.rulings().has(it)).map(it => it.zone())
pub live summary = @promised.summary()
pub live has_answer = @plan.verdict() != :unfinished

// If even the tab's own storage was full, a reload would bring back the interview as it was before
// its ticket was written, and it would be written twice.
task keep_up_with_tickets {
  restart on outbox.unsaved

  if @saved.has_failed { @saved.set(@saved.value) }
}

pub fn begin(next: Job) { put_on_counter(Draft { job: next }) }

pub fn choose_garment(garment: Garment) {
  put_on_counter(Draft { ..@saved.value, job: Job { garment } })
}

pub fn set_direction(zone: Zone, direction: Direction?) {
  @saved.change(it => it.job.entry(zone).direction = direction)
}

pub fn set_amount(zone: Zone, quarters: Quarters) {
  @saved.change(it => it.job.entry(zone).quarters = quarters)
}

pub fn set_feature(question: Question, feature: Feature) {
  @saved.change(it => it.job.features[question] = feature)
}

pub fn set_reading(zone: Zone, spot: Spot, reading: Reading?) {
  @saved.change(it => {
    edit readings = it.job.entry(zone).readings
    if reading is some(found) { readings[spot] = found } else { _ = readings.swap_remove(spot) }
  })
}

pub fn set_customer(changed: Customer) { @saved.change(it => it.customer = changed) }

// Files the interview, and once that's saved, clears the counter for the next customer.
pub fn write_ticket() {
  if not @has_answer { return }
  written = @saved.value.original?.written else Clock.now()
  ticket = Ticket(written, @customer, @job, @prices, rulings: @rulings)
  number = if @saved.value.original is some(original) {
    update(original, ticket)
  } else {
    shop.add_ticket(ticket)
  }

  screens.show_ticket(number)
  if not outbox.unsaved.has(number) {
    @saved.set(Draft {})
  } else {
    // The next try revises this one, so that it doesn't make a second ticket.
    retry = Original.unsaved(outbox.bookmark(number), ticket)
    @saved.change(it => it.original = retry)
  }
}

fn update(original: Original, ticket: Ticket) -> Int {
  match original.seen {
    :unsaved(tried) if tried == ticket => shop.retry_ticket(original.bookmark, ticket)
    :unsaved(seen) | :opened(seen) => shop.put_ticket(original.bookmark, ticket, replacing: seen)
    :unrecorded => shop.put_ticket(original.bookmark, ticket)
  }
}

pub fn revise(number: Int, ticket: Ticket) {
  original = Original.opened(outbox.bookmark(number), ticket)
  go_to_counter(Draft { job: ticket.job, customer: ticket.customer, original })
}

// With no `original`, it gets a number, a date and prices of its own, and no tailor's rulings.
pub fn begin_another(ticket: Ticket) {
  go_to_counter(Draft { job: ticket.job.unmeasured(), customer: ticket.customer })
}

fn go_to_counter(next: Draft) {
  put_on_counter(next)
  screens.close_ticket()
  screens.show(:counter)
}

// Undo swaps the two interviews, so that it can't lose work either.
action put_on_counter(next: Draft) {
  overlap if running

  var incoming = copy next
  loop {
    outgoing = @saved.value
    @saved.set(incoming)
    if outgoing.is_blank() { return }
    if not await toasts.show_with_button(interview_was_cleared, "Undo") { return }
    incoming = outgoing
  }
}
