// What the shop keeps from one day to the next. Every tab shares it.
import storage
import ./rules/quote { Price, Prices }
import ./rules/work { Work }

live saved_prices = storage.slot("prices", Prices {})

pub live prices = @saved_prices.value

pub fn set_price(work: Work, price: Price) { @saved_prices.change(it => it.own[work] = price) }

pub fn reset_prices() { @saved_prices.set(Prices {}) }
