// Which screen is showing, and which ticket is open over it.

pub table Screen | label: Str {
  counter        | "Counter"
  tickets        | "Tickets"
  prices         | "Prices"
}

pub var current = Screen.counter
pub var open_ticket: Int? = none

pub fn show(screen: Screen) { @current = screen }

pub fn show_ticket(number: Int) { @open_ticket = number }

pub fn close_ticket() { @open_ticket = none }
