import icons { Icon }
import widgets/toasts
import ./views/counter_screen { CounterScreen }

view Page() {
  <header class="masthead">
    <h1><Icon name={icons.scissors}/>"Can This Be Altered?"</h1>
  </header>
  <main><CounterScreen/></main>
  <toasts.ToastList/>
}
