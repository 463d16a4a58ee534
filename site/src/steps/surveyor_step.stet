// The last step: a sheet to print or copy, and take to a building surveyor.
import icons { Icon }
import widgets/toasts
import ../answers
import ../answers/example
import ../drawing/scene { Scene }
import ../parts/build_up { BuildUp }
import ../words/questions { surveyor_questions }
import ../words/sheet { as_plain_text, example_note, facts }

action copy_sheet() {
  skip if running

  sheet = as_plain_text(answers.survey, answers.advice)
  if await Clipboard.write(if example.is_showing { "{example_note}\n\n{sheet}" } else { sheet }) {
    toasts.show("Copied, ready to paste into an email.", kind: :success)
  } else {
    toasts.show("This browser wouldn't copy it. You can print it instead.", kind: :error)
  }
}

pub view SurveyorStep() {
  <article class="sheet">
    <header>
      <h2>"Questions for your building surveyor"</h2>
      <div class="row">
        <button on.click={copy_sheet()}><Icon name={icons.clipboard}/>"Copy as text"</button>
        <button class="primary" on.click={Window.print()}>
          <Icon name={icons.printer}/>"Print"
        </button>
      </div>
    </header>
    <ol class="to-ask">
      for question in surveyor_questions(answers.survey, answers.advice) { <li>{question}</li> }
    </ol>
    <aside>
      <h3>"About the wall"</h3>
      <dl class="facts">
        for fact in facts(answers.survey, answers.advice) key fact.topic {
          <dt>{fact.topic}</dt>
          <dd>{fact.text}</dd>
        }
      </dl>
      if answers.advice.recommended() is some(recommended) {
        <BuildUp wall={answers.survey.wall} choice={recommended.choice}/>
      } else {
        <Scene survey={answers.survey}/>
      }
    </aside>
  </article>
}
