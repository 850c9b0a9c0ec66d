// What the shop keeps from one day to the next. Every tab shares it.
import storage
import widgets/toasts
import ./rules/book { Book, Ticket }
import ./rules/garment { Zone }
import ./rules/quote { Price, Prices }
import ./rules/ruling { Ruling }
import ./rules/work { Work }

// This area outlasts a crash.
live saved_prices = storage.slot("prices", Prices {}, area: :unsent)
live saved_book = storage.slot("tickets", Book(), area: :unsent)

// Earlier versions of the page kept the prices here. They count until the shop next changes one.
// Copying them as the page opens could overwrite what's about to be put back after a crash.
live earlier_prices = storage.slot("prices", Prices {})
live have_prices_moved = @saved_prices.found is not none or @saved_prices.is_unreadable

pub live prices = if @have_prices_moved { @saved_prices.value } else { @earlier_prices.value }
pub live tickets = @saved_book.value.tickets
pub live are_tickets_saved = not @saved_book.has_failed
pub live are_tickets_unreadable = @saved_book.is_unreadable

pub live are_prices_unreadable = if @have_prices_moved {
  @saved_prices.is_unreadable
} else {
  @earlier_prices.is_unreadable
}

pub fn set_price(work: Work, price: Price) {
  @saved_prices.read_again()
  if not @have_prices_moved { @saved_prices.set(@earlier_prices.value) }
  @saved_prices.change(it => it.own[work] = price)
}

pub fn reset_prices() { @saved_prices.set(Prices {}) }

pub fn add_ticket(ticket: Ticket) -> Int { @saved_book.change(it => it.add(ticket)) }

pub fn put_ticket(number: Int, ticket: Ticket, seen: Ticket?) -> Int {
  given = @saved_book.change(it => it.put(number, ticket, seen))
  if given != number {
    toasts.show(
      "Ticket {number} has changed meanwhile, so this one is now ticket {given}. Check them both.",
      kind: :warning,
      duration: 0s,
    )
  }

  given
}

pub fn answer_ticket(number: Int, zone: Zone, ruling: Ruling?) {
  if @saved_book.change(it => it.answer(number, zone, ruling)) { return }
  toasts.show(
    "Ticket {number} has changed meanwhile, so that answer wasn't saved. Check it again.",
    kind: :warning,
    duration: 0s,
  )
}

pub action remove_ticket(number: Int) {
  overlap if running

  ticket = @saved_book.change(it => it.remove(number)) else return
  if await toasts.show_with_button("Ticket {number} was removed.", "Undo") {
    _ = put_ticket(number, ticket, none)
  }
}
