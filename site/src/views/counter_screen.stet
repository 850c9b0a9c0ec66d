// The interview, with its answer beside it.
import ../counter
import ../drawing/diagram { Diagram }
import ../examples { Example }
import ./answer { Findings, Headline }
import ./interview { Interview }
import ./receipt { Receipt }

pub view CounterScreen() {
  <div class="counter">
    <Interview/>
    <section class="result" aria-label="Answer">
      <Headline plan={counter.plan}/>
      <Diagram job={counter.job} plan={counter.plan}/>
      <Findings plan={counter.plan} on.settle={counter.set_amount(value.0, value.1)}/>
      <Receipt plan={counter.plan}/>
      if counter.plan.findings.is_empty() { <Examples/> }
    </section>
  </div>
}

view Examples() {
  <div class="examples">
    <p class="muted">"Nobody at the counter? Try one of these."</p>
    for example in Example.all {
      <button on.click={counter.begin(example.job())}>{example.label}</button>
    }
  </div>
}
