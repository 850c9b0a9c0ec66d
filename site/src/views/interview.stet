// The questions, in the order in which a clerk asks them. Each appears once it matters.
import ../counter
import ../drawing/sketch { Thumbnail }
import ../rules/feature { Question, choices }
import ../rules/garment { Garment }
import ../rules/job { Job }
import ../words/interview_words { question_label, what_is_being_revised }
import ./chips { Chip }
import ./fit { FitRow }
import ./folds { Folds, HowToMeasure }
import ./ticket_form { TicketForm }

pub view Interview() {
  live to_let_out = counter.plan.findings.filter(it => it.complaint.direction == :let_out)

  <div class="interview">
    if counter.revised_number is some(number) {
      <div class="revising row">
        <span>{what_is_being_revised(number)}</span>
        <button class="small end" on.click={counter.begin(Job {})}>"Stop revising"</button>
      </div>
    }
    <Step title="What have they brought in?">
      <div class="garments" role="radiogroup" aria-label="Garment">
        for garment in Garment.all {
          <Chip
            group="garment"
            label={garment.label}
            is_chosen={counter.job.garment == garment}
            on.choose={counter.choose_garment(garment)}
          >
            <Thumbnail garment={garment}/>
          </Chip>
        }
      </div>
    </Step>
    <Step title="Where does it pull or sag?">
      <div class="zones">
        for zone in counter.job.garment.zones() { <FitRow zone={zone}/> }
      </div>
    </Step>
    if not @to_let_out.is_empty() {
      <Step title="How much cloth is folded inside?">
        <HowToMeasure/>
        for finding in @to_let_out key finding.complaint.zone { <Folds finding={finding}/> }
      </Step>
    }
    if not counter.job.questions().is_empty() {
      <Step title="Is anything in the way?">
        for question in counter.job.questions() { <FeatureQuestion question={question}/> }
      </Step>
      <Step title="Whose is it?"><TicketForm/></Step>
    }
    if not counter.is_blank {
      <button class="ghost start-over" on.click={counter.begin(Job {})}>"Start over"</button>
    }
  </div>
}

view Step(title: Str, children: view()) {
  <section class="step">
    <h2>{title}</h2>
    children()
  </section>
}

view FeatureQuestion(question: Question) {
  <fieldset>
    <legend>{question_label(question)}</legend>
    <div class="choices">
      for feature in choices(question) {
        <Chip
          group="question-{question.name}"
          label={feature.label}
          is_chosen={counter.job.features.get(question) == feature}
          on.choose={counter.set_feature(question, feature)}
        />
      }
    </div>
  </fieldset>
}
