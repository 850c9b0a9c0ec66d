// The tickets, for the tailor to go through when they're back.
import fields
import locale
import time
import extra/data_table { DataTable, FilterOption, column }
import ../outbox
import ../rules/concern { Verdict }
import ../rules/quote { Dollars }
import ../rules/ticket { Ticket }
import ../screens
import ../shop
import ../words/answer_words { verdict_label }
import ../words/phrases { zone_list }
import ../words/quote_words { money }
import ../words/ticket_words { customer_name }
import ./answer { VerdictBadge }

data Row {
  number: Int,
  customer: Text,
  phone: Text,
  job: Text,
  day: time.Date?,
  verdicts: List<Verdict>,
  total: Dollars?,
}

pub Row is fields.Fields

fn row_for(number: Int, ticket: Ticket) -> Row {
  zones = ticket.job.complaints().map(complaint => complaint.zone)
  Row {
    number,
    customer: customer_name(ticket.customer),
    phone: ticket.customer.phone,
    job: "{ticket.job.garment.label}: {zone_list(zones)}",
    day: locale.local_date(ticket.written),
    verdicts: ticket.verdicts,
    total: ticket.total,
  }
}

pub view TicketsScreen() {
  live answers = [Verdict.yes, Verdict.ask, Verdict.no].map(it => FilterOption {
    value: it.name,
    label: verdict_label(it),
  })

  live columns = [
    column("number", "No.", width: 88),
    column("customer", "Customer"),
    column("phone", "Phone"),
    column("job", "Job", cell_class: "wrap"),
    column("day", "Written"),
    column("verdicts", "Answers", sortable: false, options: @answers),
    column("total", "Quote"),
  ]
  live rows = shop.tickets.map((number, ticket) => row_for(number, ticket))
  live table = data_table.table(@rows, row => "{row.number}", @columns, default_sort: "-number")

  <div class="card">
    <DataTable
      table={@table}
      label="Tickets"
      empty="No tickets yet. Finish an interview at the counter to write one."
    >
      view cell(row, field) {
        match field {
          "customer" => {
            <button
              class="link row-link"
              aria-label="{row.customer}, ticket {row.number}"
              on.click={screens.show_ticket(row.number)}
            >
              {row.customer}
            </button>
            // It has a line of its own, so that a long name can't push it out of the cell.
            if outbox.unsaved.has(row.number) {
              <div><span class="badge danger">"Not saved"</span></div>
            }
          }
          "day" => if row.day is some(day) { "{locale.date(day)}" }
          "verdicts" => for verdict in row.verdicts { <VerdictBadge verdict={verdict}/> " " }
          "total" => if row.total is some(total) { "{money(total)}" } else { "Not priced" }
          else => "{@table.cell_text(row, field)}"
        }
      }
    </DataTable>
  </div>
}
