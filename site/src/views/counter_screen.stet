// The interview, with its answer beside it.
import ../counter
import ../drawing/diagram { Diagram }
import ./answer { Findings, Headline }
import ./interview { Interview }
import ./receipt { Receipt }

pub view CounterScreen() {
  <div class="counter">
    <Interview/>
    <section class="result" aria-label="Answer">
      <Headline plan={counter.plan}/>
      <Diagram job={counter.job} plan={counter.plan}/>
      <Findings plan={counter.plan} on.settle={counter.set_amount(value.0, value.1)}/>
      <Receipt plan={counter.plan}/>
    </section>
  </div>
}
