// What the clerk is told about what the browser has kept, and what it hasn't.
import ../rules/backlog { Upset }
import ./phrases { listed }
import ./ticket_words { customer_name }

pub const tickets_are_unreadable =
  "The saved tickets can't be read. Try reloading the page. Writing a ticket now would set "
    + "them aside, and start again at No. 1."

pub const prices_are_unreadable =
  "The saved prices can't be read, so new quotes use the sample prices. Try reloading the "
    + "page, or enter yours again."

pub const interview_was_cleared = "The last interview was cleared."

pub fn ticket_was_removed(number: Int) -> Text { "Ticket {number} was removed." }

pub fn what_is_unsaved(numbers: [Int], would_reload_lose_them: Bool) -> Text {
  risk = if would_reload_lose_them { "Reloading or closing" } else { "Closing" }
  "The latest tickets aren't saved: {listed(numbers.map(it => "No. {it}"))}. "
    + "{risk} this tab loses a ticket that couldn't be saved, so print it. Remove some old tickets "
    + "to make room. If you do that in another tab, come back and choose Save now."
}

// A tab that's older than the page's latest version may not save until it's reloaded.
pub fn retry_has_failed(would_reload_lose_them: Bool) -> Text {
  or_else = if would_reload_lose_them { "" } else { ", or reload and try again" }
  "That didn't work. Make more room{or_else}."
}

pub fn upset_label(number: Int, upset: Upset) -> Text {
  match upset {
    :number_taken(to, customer) => "Number {number} was taken meanwhile, so {customer_name(customer)}'s ticket is now ticket {to}. "
      + "If it was printed, print it again."
    :updated_apart(to) => both_are_kept(number, "your update", to)
    :filed_apart(to) => both_are_kept(number, "this one", to)
    :ruling_dropped => "{has_changed(number)}, so that answer wasn't saved. Check it again."
    :removal_dropped => "{has_changed(number)}, so it wasn't removed."
  }
}

fn both_are_kept(number: Int, later: Str, to: Int) -> Text {
  "{has_changed(number)}, so {later} is now ticket {to}. Check them both."
}

fn has_changed(number: Int) -> Text { "Ticket {number} has changed meanwhile" }
