// The advice. Insulation isn't shown at all while the wall may be leaking.
import ../answers
import ../drawing/scene { Scene }
import ../navigation { Step }
import ../parts/build_up { BuildUp }
import ../parts/comparison_table { ComparisonTable, RuledOut }
import ../parts/explorer { Explorer }
import ../parts/task_list { TaskList }
import ../rules/advice { Comparison, least_masonry_mm }
import ../rules/insulation { Choice }
import ../rules/layers { Side }
import ../rules/remedies { remedies, with_remedy }
import ../rules/trial { Trial }
import ../words/changes { name_remedy }
import ../words/choices {
  describe_space_taken, explain_recommendation, explain_set_aside, name_choice,
}
import ../words/findings { describe_check, describe_repair }
import ../words/finishes { describe_stripping }
import ../words/phrases { name_sides }
import ../words/water { describe_drying, warn_of_mold }

pub view AdviceStep() {
  match answers.advice {
    :repair_first(repairs) => {
      <Halt heading="Repair first, insulate later" back_to={:damp}>
        <p>
          "There are signs of a leak or rising damp. Insulation would hide that water and slow its "
          "drying, so none is recommended yet."
        </p>
        <TaskList tasks={repairs.map(describe_repair)}/>
        <p>
          "Then let the wall dry, which can take a year or more, and answer the questions again."
        </p>
      </Halt>
    }
    :look_further(checks) => {
      heading = if answers.survey.signs.is_incomplete() {
        "Answer the questions about damp first"
      } else {
        "Rule out a leak first"
      }
      <Halt heading={heading} back_to={:damp}>
        <p>"No insulation is recommended until a leak and rising damp have been ruled out."</p>
        <TaskList tasks={checks.map(describe_check)}/>
      </Halt>
    }
    :no_masonry => {
      <Halt heading="This isn't a solid wall yet" back_to={:wall}>
        <p>
          "The estimate needs at least {least_masonry_mm} mm of stone, brick or earth among the layers."
        </p>
      </Halt>
    }
    :needs_space(sides) => {
      <Halt heading="Give the space {name_sides(sides)} first" back_to={:space}>
        <p>
          "Insulation has to fit, so none is compared until you've said how many millimeters you can "
          "spare. If there's no room at all, give 0."
        </p>
      </Halt>
    }
    :compare(comparison) => {
      // A button on this step can change the ticks. The key then starts the results afresh, so that
      // they open on the new recommendation, and not on what was being looked at.
      <Results key={answers.survey.wall.stripping} comparison={comparison}/>
    }
  }
}

view Halt(heading: Str, back_to: Step, children: view()) {
  <div class="asking">
    <section class="verdict halt">
      <p class="eyebrow">"Before any insulation"</p>
      <h2>{heading}</h2>
      children()
      <p>
        <button on.click={navigation.go_to(back_to)}>
          "Go to the {back_to.label.lower_ascii()} questions"
        </button>
      </p>
    </section>
    <figure><Scene survey={answers.survey}/></figure>
  </div>
}

view Results(comparison: Comparison) {
  var examined: Choice? = none

  // The answers can change in another tab, and take the examined choice away.
  live trial = shown_trial(comparison, @examined)

  fn open_explorer(choice: Choice) {
    @examined = choice
    Window.focus("explorer")
    Window.scroll_to("explorer")
  }

  if comparison.recommended is some(recommended) {
    <Recommendation comparison={comparison} trial={recommended}/>
  } else {
    <NoRecommendation comparison={comparison}/>
  }
  if comparison.candidates.is_empty() {
    <section id="comparison">
      <h2>"None of the choices suits this wall"</h2>
      <RuledOut comparison={comparison}/>
    </section>
  } else {
    <ComparisonTable comparison={comparison} on.examine={open_explorer(value)}/>
  }
  if @trial is some(trial) {
    <Explorer
      comparison={comparison}
      trial={trial}
      on.examine={@examined = value}
      on.choose={go_with(trial.choice)}
    />
  }
}

fn shown_trial(comparison: Comparison, examined: Choice?) -> Trial? {
  if examined is some(choice) and comparison.trial(choice) is some(trial) { return trial }
  comparison.recommended else comparison.leading(try comparison.candidates.first())
}

// With none, the page chooses. Either way the family is taken up to the recommendation.
fn go_with(choice: Choice?) {
  answers.change(it => it.choice = choice)
  navigation.go_to(:advice)
}

view Recommendation(comparison: Comparison, trial: Trial) {
  live wall = answers.survey.wall
  live saving = trial.saving(@wall)
  live taken = trial.choice.space_mm(@wall)
  live spare = trial.choice.spare_mm(answers.survey.space)

  <section class="verdict recommended">
    <div>
      <p class="eyebrow">"Recommended"</p>
      if describe_stripping(@wall) is some(sentence) { <p class="strip-first">{sentence}</p> }
      <h2>{name_choice(trial.choice)}</h2>
      <p class="drying">{describe_drying(trial.history)}</p>
      if trial.face.mold_risk() is some(risk) {
        <p class="alert warning mold">{warn_of_mold(risk)}</p>
      }
      <dl class="figures">
        <div>
          <dt>"Heat lost through the wall"</dt>
          <dd>"{@saving.percent.to_fixed(0)}% less"</dd>
          <dd>"From {@saving.todays_loss.to_fixed(2)} to {trial.heat_loss.to_fixed(2)} W/m²K"</dd>
        </div>
        <div>
          if @taken < 0 {
            <dt>"Space it gives back"</dt>
            <dd>"{-@taken} mm"</dd>
            <dd>"It's thinner than what comes off"</dd>
          } else {
            <dt>"Space it takes"</dt>
            <dd>"{@taken} mm"</dd>
            <dd>"Of the {@spare} mm you can spare"</dd>
          }
        </div>
      </dl>
      <p class="reason">{explain_recommendation(trial, comparison, answers.survey)}</p>
      <OwnChoice comparison={comparison}/>
    </div>
    <BuildUp wall={@wall} choice={trial.choice}/>
  </section>
}

view OwnChoice(comparison: Comparison) {
  if explain_set_aside("Your", comparison, answers.survey) is some(sentence) {
    <p class="alert warning set-aside">"{sentence} It's kept, in case your answers change."</p>
  }
  if answers.survey.choice is not none {
    <p><button on.click={go_with(none)}>"Let the page choose"</button></p>
  }
}

view NoRecommendation(comparison: Comparison) {
  live helpful = remedies(answers.survey)

  fn set_ticks(side: Side, count: Size) {
    answers.change(it => it.wall.strip(side, count))
    navigation.go_to(:advice)
  }

  <section class="verdict halt">
    <p class="eyebrow">"Nothing is recommended"</p>
    <h2>"Leave this wall as it is, for now"</h2>
    if answers.survey.wall.has_ticks() {
      <p>
        "No insulation suits the wall that's left, fits your space, stays dry enough and loses less "
        "heat than the wall does today."
      </p>
    } else {
      <p>"No insulation suits this wall, fits your space and stays dry enough."</p>
    }
    if not @helpful.is_empty() {
      <h3>"What would change that"</h3>
      <ul class="tasks">
        for (remedy, choice) in @helpful key remedy {
          wall = with_remedy(answers.survey, remedy).wall
          <li>
            <strong>{name_remedy(remedy, answers.survey)}</strong>
            <p>"The advice would then be {name_choice(choice)}."</p>
            <p>"With its finishes, that {describe_space_taken(choice, wall)}."</p>
            if remedy is :strip(side, count) {
              <button on.click={set_ticks(side, count)}>
                "Change what comes off the {side.name}"
              </button>
            }
          </li>
        }
      </ul>
    }
    <OwnChoice comparison={comparison}/>
  </section>
}
