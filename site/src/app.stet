import icons { Icon }
import widgets/dialog
import widgets/tabs
import widgets/toasts
import ./price_list
import ./screens { Screen }
import ./shelf
import ./shop
import ./views/counter_screen { CounterScreen }
import ./views/prices_screen { PricesScreen }
import ./views/ticket { TicketDialog }
import ./views/tickets_screen { TicketsScreen }
import ./views/unsaved { UnsavedWarning }
import ./words/saving_words { prices_are_unreadable, tickets_are_unreadable }

view Page() {
  <header class="masthead">
    <h1><Icon name={icons.scissors}/>"Can This Be Altered?"</h1>
    <tabs.Tabs
      id="screens"
      aria-label="Screens"
      items={Screen.all}
      selected={screens.current}
      on.select={screens.show(value)}
    >
      view label(item) { {item.label} }
    </tabs.Tabs>
  </header>
  <main>
    if shelf.is_unreadable {
      <p class="alert danger" role="alert">{tickets_are_unreadable}</p>
    }
    if price_list.is_unreadable {
      <p class="alert danger" role="alert">{prices_are_unreadable}</p>
    }
    <UnsavedWarning/>
    <tabs.Panel id="screens">
      match screens.current {
        :counter => <CounterScreen/>
        :tickets => <TicketsScreen/>
        :prices => <PricesScreen/>
      }
    </tabs.Panel>
  </main>
  if screens.open_ticket is some(number) and shop.tickets.get(number) is some(ticket) {
    <TicketDialog number={number} ticket={ticket}/>
  }
  <dialog.ConfirmDialog/>
  <toasts.ToastList/>
}
