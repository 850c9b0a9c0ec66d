// The shop's prices, which every tab shares.
import storage
import ./outbox
import ./rules/quote { Price, Prices }
import ./rules/work { Work }

// This area outlasts a crash.
live saved = storage.slot("prices", Prices {}, area: :unsent)

// Earlier versions of the page kept the prices here. They count until the shop next changes one.
// Copying them as the page opens could overwrite what's about to be put back after a crash.
live earlier = storage.slot("prices", Prices {})
live have_moved = @saved.found is not none or @saved.is_unreadable

pub live prices = if @have_moved { @saved.value } else { @earlier.value }
pub live is_unreadable = if @have_moved { @saved.is_unreadable } else { @earlier.is_unreadable }

// Whenever a tab saves something of the shop's, it tries its unsaved tickets again, since there may
// be room for them by now. So this and `reset` both do.
pub fn set(work: Work, price: Price) {
  @saved.read_again()
  if not @have_moved { @saved.set(@earlier.value) }
  @saved.change(it => it.own[work] = price)
  outbox.retry()
}

pub fn reset() {
  @saved.set(Prices {})
  outbox.retry()
}
