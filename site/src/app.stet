import icons { Icon }
import widgets/dialog
import widgets/tabs
import widgets/toasts
import ./views/counter_screen { CounterScreen }
import ./views/prices_screen { PricesScreen }

table Screen | label: Str {
  counter    | "Counter"
  prices     | "Prices"
}

view Page() {
  var screen = Screen.counter

  <header class="masthead">
    <h1><Icon name={icons.scissors}/>"Can This Be Altered?"</h1>
    <tabs.Tabs
      id="screens"
      aria-label="Screens"
      items={Screen.all}
      selected={@screen}
      on.select={@screen = value}
    >
      view label(item) { {item.label} }
    </tabs.Tabs>
  </header>
  <main>
    <tabs.Panel id="screens">
      match @screen {
        :counter => <CounterScreen/>
        :prices => <PricesScreen/>
      }
    </tabs.Panel>
  </main>
  <dialog.ConfirmDialog/>
  <toasts.ToastList/>
}
