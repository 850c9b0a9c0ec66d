// A ticket, as it's printed and pinned to the garment.
import icons { Icon }
import locale
import widgets/dialog
import ../counter
import ../drawing/diagram { Diagram }
import ../outbox
import ../rules/length { quarter_inches }
import ../rules/ticket { Ticket }
import ../screens
import ../shop
import ../words/pin_words { fastener_for }
import ../words/ticket_words { customer_name, features_found, folds_found, what_has_changed }
import ./answer { FindingCard, Headline, Notices }
import ./receipt { Receipt }
import ./tailor { ChangesSince, OldTicketNotice, TailorsControls }
import ./unsaved { UnsavedWarning }

pub view TicketDialog(number: Int, ticket: Ticket) {
  <dialog.Dialog class="ticket" aria-label="Ticket {number}" on.close={screens.close_ticket()}>
    <div class="top">
      <div>
        <h2>"No. {number} · {customer_name(ticket.customer)}"</h2>
        <p class="facts muted">
          <span>{ticket.job.garment.label}</span>
          if locale.local_date(ticket.written) is some(day) { <span>{locale.date(day)}</span> }
          if not ticket.customer.phone.is_blank() { <span>{ticket.customer.phone}</span> }
        </p>
      </div>
      <div class="row buttons">
        <button
          class="ghost"
          on.click={
            screens.close_ticket()
            shop.remove_ticket(outbox.bookmark(number))
          }
        >
          "Remove"
        </button>
        <button class="ghost" on.click={counter.revise(number, ticket)}>"Revise"</button>
        <button class="ghost" on.click={counter.begin_another(ticket)}>"Another like this"</button>
        <button class="primary" on.click={Window.print()}>
          <Icon name={icons.printer}/>"Print"
        </button>
        <button autofocus on.click={screens.close_ticket()}>"Close"</button>
      </div>
    </div>
    <UnsavedWarning/>
    <Sheet number={number} ticket={ticket}/>
    <div class="more"><span><Icon name={icons.arrow_down}/>"More below"</span></div>
  </dialog.Dialog>
}

view Sheet(number: Int, ticket: Ticket) {
  live details = ticket.details()
  live is_outdated = ticket.is_outdated()
  live fastener = fastener_for(ticket.job)

  <Headline summary={ticket.summary()} outcomes={@details.outcomes} fastener={@fastener}/>
  if @is_outdated {
    <p class="alert danger outdated" role="alert">
      {what_has_changed(ticket.summary(), @details.summary())}
    </p>
  }
  if ticket.predates_saved_pins() and (ticket.verdicts + @details.summary().verdicts).has(:ask) {
    <OldTicketNotice/>
  }
  if ticket.promised_by_clerk is some(earlier) {
    <ChangesSince earlier={earlier} now={@details} fastener={@fastener}/>
  }
  <div class="halves">
    <div>
      <Diagram job={ticket.job} outcomes={@details.outcomes}/>
      <div class="notes">
        <h3>"For the tailor"</h3>
        for line in features_found(ticket.job) { <p>{line}</p> }
        if not ticket.customer.note.is_blank() { <p class="note">{ticket.customer.note}</p> }
      </div>
    </div>
    <div>
      for outcome in @details.outcomes {
        <FindingCard outcome={outcome}>
          if outcome.offer is some(offer) {
            <p class="offer">"Offered instead: {quarter_inches(offer)}"</p>
          }
          if outcome.direction == :let_out
              and ticket.job.complaint(outcome.zone) is some(complaint) {
            <small class="found muted">{folds_found(complaint)}</small>
          }
          <TailorsControls number={number} ticket={ticket} outcome={outcome}/>
        </FindingCard>
      }
      <Notices notices={@details.notices}/>
      <Receipt promised={@details} is_reworked={@is_outdated}/>
    </div>
  </div>
}
