// Which screen is showing, and which ticket is open over it.
import ./outbox
import ./rules/backlog { Bookmark }

pub table Screen | label: Str {
  counter        | "Counter"
  tickets        | "Tickets"
  prices         | "Prices"
}

pub var current = Screen.counter
var opened: Bookmark? = none
pub live open_ticket = @opened.map(it => outbox.number_at(it))

pub fn show(screen: Screen) { @current = screen }

pub fn show_ticket(number: Int) { @opened = outbox.bookmark(number) }

pub fn close_ticket() { @opened = none }
