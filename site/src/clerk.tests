// What a clerk does and sees, for the page's tests.
import test_tabs { BrowserTab, css, open_tab, role }

pub const wool = "Wool, cotton or a blend"

// The texts that match a selector, with plain spaces in place of those that don't break.
pub fn shown(tab: BrowserTab, selector: Str) -> List<Text> {
  tab.texts(css(selector)).map(text => text.replace("\u{a0}", " "))
}

pub fn headline(tab: BrowserTab) -> Text { shown(tab, ".result .headline h2").join("") }

pub fn click_each(tab: BrowserTab, labels: [Str]) {
  for label in labels { tab.click(label) }
}

// This takes an inch from a lined jacket's center back, which is a yes at $30.
pub fn take_in_waist(tab: BrowserTab) { click_each(tab, ["Waist: Too loose", wool, "Lined"]) }

// This asks for an inch more at a lined jacket's waist, and measures its seams.
pub fn let_out_waist(tab: BrowserTab, back: Str, left: Str, right: Str) {
  click_each(tab, ["Waist: Too tight", wool, "Lined"])
  tab.type("Waist: Center back seam", back)
  tab.type("Waist: Left side seam", left)
  tab.type("Waist: Right side seam", right)
}

pub fn go_to(tab: BrowserTab, screen: Str) { tab.click(role(:tab, screen)) }

pub fn set_price(tab: BrowserTab, work: Str, price: Str) {
  go_to(tab, "Prices")
  tab.type(role(:field, work), price)
  go_to(tab, "Counter")
}

pub fn write_ticket(tab: BrowserTab, name: Str) {
  tab.type("Customer's name", name)
  click_each(tab, ["Write the ticket", "Close"])
}

// Files what's on the counter, whether the button says to write a ticket or to update one.
pub fn file_interview(tab: BrowserTab) {
  go_to(tab, "Counter")
  tab.press_in("Customer's name", "enter")
  tab.click("Close")
}

pub fn open_ticket(tab: BrowserTab, name: Str, number: Int) {
  go_to(tab, "Tickets")
  tab.click("{name}, ticket {number}")
}

// Each ticket's cells under these headings, as in "1 | Ada". The list has to be showing.
pub fn listed(tab: BrowserTab, columns: [Str]) -> List<Text> {
  headings = shown(tab, "thead th")
  places = columns.map(column => headings.find(column) else panic("that column isn't showing"))
  rows = shown(tab, "tbody tr:has(.row-link) > *").chunks(headings.size)
  rows.map(cells => places.map(at => cells[at]).join(" | "))
}

// Gives the center back and both sides the same reading.
pub fn measure_all(tab: BrowserTab, zone: Str, fold: Str) {
  for seam in ["Center back", "Left side", "Right side"] { tab.type("{zone}: {seam} seam", fold) }
}

pub fn say_yes(tab: BrowserTab, zone: Str, price: Str) {
  tab.type("{zone}: Extra price", price)
  tab.click("{zone}: Say yes")
}

// Writes the satin dress's ticket, an estimate of $77.00, and leaves it open.
pub fn write_satin_dress(tab: BrowserTab) {
  click_each(tab, ["A bridesmaid's satin dress", "Write the ticket"])
}

// The overall answer and the sum, on the ticket that's open.
pub fn ticket_head(tab: BrowserTab) -> Text {
  shown(tab, ".ticket .headline :is(h2, small, strong)").join(" ")
}

// Unlined wool, with plain hems and the legs 1 1/2" too long, which is a yes at $14.00.
pub fn enter_adas_trousers(tab: BrowserTab) {
  click_each(tab, ["Trousers", "Leg length: Too long"])
  tab.type("Leg length: by how much", "6")
  click_each(tab, [wool, "No lining", "Plain hems"])
  tab.type("Customer's name", "Ada")
  tab.type("Phone", "555 0142")
}

// Opens a tab, writes Ada's trousers as ticket 1, and leaves it open.
pub fn write_adas_trousers() -> BrowserTab {
  tab = open_tab("/")
  enter_adas_trousers(tab)
  tab.type("Note for the tailor", "Worn with boots")
  tab.click("Write the ticket")
  tab
}

// Opens a tab, writes the two tickets whose rows are below, and shows the list.
pub fn two_tickets() -> BrowserTab {
  tab = open_tab("/")
  take_in_waist(tab)
  write_ticket(tab, "Ada")
  tab.click("A bridesmaid's satin dress")
  write_ticket(tab, "Bea")
  go_to(tab, "Tickets")
  tab
}

pub const job_columns: List<Text> = ["No.", "Customer", "Job", "Answers", "Quote"]
pub const adas_row = "1 | Ada | Jacket: waist | Yes | $30.00"
pub const beas_row = "2 | Bea | Dress: bust, waist and length | Yes Ask the tailor | $77.00"
