// The interview, with its answer beside it.
import ../counter
import ../drawing/diagram { Diagram }
import ../examples { Example }
import ../words/answer_words { left_to_check }
import ../words/pin_words { fastener_for }
import ../words/quote_words { money, total_label }
import ./answer { Findings, Headline, Lapses, Notices, VerdictBadge }
import ./interview { Interview }
import ./receipt { Receipt }

pub view CounterScreen() {
  live outcomes = counter.promised.outcomes

  <div class="counter">
    <div>
      <Interview/>
      if not @outcomes.is_empty() { <AnswerBar/> }
    </div>
    <section id="answer" class="result" aria-label="Answer">
      <Headline
        summary={counter.summary}
        outcomes={@outcomes}
        fastener={fastener_for(counter.job)}
        to_check={left_to_check(counter.plan)}
      />
      <Lapses zones={counter.lapsed}/>
      <Diagram job={counter.job} outcomes={@outcomes}/>
      <Findings outcomes={@outcomes} on.settle={counter.set_amount(value.0, value.1)}/>
      <Notices notices={counter.promised.notices}/>
      <Receipt promised={counter.promised}/>
      if @outcomes.is_empty() { <Examples/> }
    </section>
  </div>
}

// On a narrow screen the answer is below the questions, so this keeps it in sight.
view AnswerBar() {
  <div class="answer-bar">
    <VerdictBadge verdict={counter.plan.verdict()}/>
    if counter.summary.total is some(total) {
      <strong>"{total_label(counter.summary.verdicts)} {money(total)}"</strong>
    }
    <button on.click={Window.scroll_to("answer")}>"See why"</button>
  </div>
}

view Examples() {
  <div class="examples">
    <p class="muted">"Nobody at the counter? Try one of these."</p>
    for example in Example.all {
      <button on.click={counter.begin(example.job())}>{example.label}</button>
    }
  </div>
}
