// The interview, with its answer beside it.
import ../counter
import ../drawing/diagram { Diagram }
import ../examples { Example }
import ../words/quote_words { money, total_label }
import ./answer { Findings, Headline, VerdictBadge }
import ./interview { Interview }
import ./receipt { Receipt }

pub view CounterScreen() {
  <div class="counter">
    <div>
      <Interview/>
      if not counter.plan.findings.is_empty() { <AnswerBar/> }
    </div>
    <section id="answer" class="result" aria-label="Answer">
      <Headline plan={counter.plan}/>
      <Diagram job={counter.job} plan={counter.plan}/>
      <Findings plan={counter.plan} on.settle={counter.set_amount(value.0, value.1)}/>
      <Receipt plan={counter.plan}/>
      if counter.plan.findings.is_empty() { <Examples/> }
    </section>
  </div>
}

// On a narrow screen the answer is below the questions, so this keeps it in sight.
view AnswerBar() {
  <div class="answer-bar">
    <VerdictBadge verdict={counter.plan.verdict()}/>
    if not counter.plan.quote.charges.is_empty() {
      <strong>"{total_label(counter.plan)} {money(counter.plan.quote.total())}"</strong>
    }
    <button on.click={Window.scroll_to("answer")}>"See why"</button>
  </div>
}

view Examples() {
  <div class="examples">
    <p class="muted">"Nobody at the counter? Try one of these."</p>
    for example in Example.all {
      <button on.click={counter.begin(example.job())}>{example.label}</button>
    }
  </div>
}
