// What the counter keeps of a ticket that has been brought back to it.
import json { Json }
import ./backlog { Bookmark }
import ./quote { Prices }
import ./ruling { Ruling }
import ./ticket { Ticket }

// A ticket that's being revised keeps its number, its date and its prices.
pub data Original { bookmark: Bookmark, written: Moment, prices: Prices, seen: Seen }

// The ticket as the clerk last saw it. One that's `unsaved` is only still on the counter because it
// couldn't be saved. An earlier version of the page may have left it `unrecorded`.
pub type Seen = opened(Ticket) | unsaved(Ticket) | unrecorded

pub fn Original.opened(bookmark: Bookmark, ticket: Ticket) -> Original {
  Original { bookmark, written: ticket.written, prices: ticket.prices, seen: :opened(ticket) }
}

pub fn Original.unsaved(bookmark: Bookmark, ticket: Ticket) -> Original {
  Original { bookmark, written: ticket.written, prices: ticket.prices, seen: :unsaved(ticket) }
}

// The tailor's rulings as they were when the revision began.
pub fn Original.rulings(self) -> List<Ruling> { @ticket()?.rulings() else [] }

fn Original.ticket(self) -> read Ticket? {
  match @seen {
    :opened(ticket) | :unsaved(ticket) => ticket
    :unrecorded => none
  }
}

// A tab's storage has an original in this form. Those from earlier versions lack the last fields.
pub data StoredOriginal is Json {
  number: Int,
  written: Moment,
  prices: Prices,
  seen: Ticket? = none,
  is_retry: Bool = false,
  move_count: Int = 0,
}

pub Original is StandIn {
  fn stand_in(self) -> StoredOriginal {
    StoredOriginal {
      number: @bookmark.number,
      written: @written,
      prices: @prices,
      seen: @ticket(),
      is_retry: @seen is :unsaved(_),
      move_count: @bookmark.move_count,
    }
  }

  fn from_stand_in(take stored: StoredOriginal) -> Original? {
    StoredOriginal { number, written, prices, seen: ticket, is_retry, move_count } = take stored
    seen: Seen = match take ticket {
      some(found) => if is_retry { :unsaved(found) } else { :opened(found) }
      none => :unrecorded
    }

    Original { bookmark: Bookmark { number, move_count }, written, prices, seen }
  }
}
