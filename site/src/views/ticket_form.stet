// The last step of an interview, which writes its ticket.
import ../counter
import ../rules/ticket { Customer }
import ./answer { Lapses }

pub view TicketForm() {
  <form class="stack" on.submit={counter.write_ticket()}>
    <div class="columns" style.--column-width="12rem">
      <label>
        "Customer's name"
        <input
          autocomplete="off"
          value={counter.customer.name}
          on.input={counter.set_customer(Customer { ..counter.customer, name: value })}
        />
      </label>
      <label>
        "Phone"
        <input
          type="tel"
          autocomplete="off"
          value={counter.customer.phone}
          on.input={counter.set_customer(Customer { ..counter.customer, phone: value })}
        />
      </label>
    </div>
    <label>
      "Note for the tailor"
      <textarea
        value={counter.customer.note}
        on.input={counter.set_customer(Customer { ..counter.customer, note: value })}
      ></textarea>
    </label>
    <Lapses zones={counter.lapsed}/>
    <div class="row">
      <button class="primary" disabled={not counter.has_answer}>
        if counter.revised_number is some(number) {
          "Update ticket {number}"
        } else {
          "Write the ticket"
        }
      </button>
      if not counter.has_answer {
        <small class="muted">"Finish the questions above first."</small>
      }
    </div>
  </form>
}
