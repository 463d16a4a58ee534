// The page's frame, and the steps that it leads through.
import icons { Icon }
import widgets/tabs
import widgets/toasts
import ./answers
import ./answers/example
import ./drawing/scene { Scene }
import ./navigation { Step }
import ./steps/advice_step { AdviceStep }
import ./steps/damp_step { DampStep }
import ./steps/setting_steps { RoomStep, WeatherStep }
import ./steps/space_step { SpaceStep }
import ./steps/surveyor_step { SurveyorStep }
import ./steps/wall_step { WallStep }
import ./words/sheet { caveat, example_note }

view Page() {
  <div class="page">
    <Masthead/>
    <main>
      <tabs.Tabs
        id="steps"
        aria-label="Steps"
        items={Step.all}
        selected={navigation.step}
        on.select={navigation.select(value)}
      >
        view label(step) { {step.label} }
      </tabs.Tabs>
      <tabs.Panel id="steps">
        <div id="content" tabindex="-1">
          if example.is_showing { <p class="example-note">{example_note}</p> }
          match navigation.step {
            :wall => <Asking><WallStep/></Asking>
            :room => <Asking><RoomStep/></Asking>
            :weather => <Asking><WeatherStep/></Asking>
            :damp => <Asking><DampStep/></Asking>
            :space => <Asking><SpaceStep/></Asking>
            :advice => <div class="results"><AdviceStep/><StepButtons/></div>
            :surveyor => <div class="results"><SurveyorStep/><StepButtons/></div>
          }
        </div>
      </tabs.Panel>
    </main>
    <footer class="small-print">"{caveat} Your answers stay in this browser."</footer>
    <toasts.ToastList class="notices"/>
  </div>
}

view Masthead() {
  fn show_example() {
    example.show()
    navigation.go_to(:advice)
  }

  fn leave_example() {
    example.leave()
    navigation.go_to(:wall)
  }

  fn start_over() {
    answers.start_over()
    navigation.go_to(:wall)
  }

  <header id="masthead" class="masthead">
    <hgroup>
      <h1>"Insulating an Old Wall"</h1>
      <p>
        "Will insulation trap damp in your farmhouse? Describe one wall, and see where the water would go."
      </p>
    </hgroup>
    <div class="row">
      <button on.click={show_example()}>"See an example"</button>
      if example.is_showing {
        <button class="primary" on.click={leave_example()}>"Go to your own wall"</button>
      } else {
        <button class="ghost" on.click={start_over()}>"Start over"</button>
      }
    </div>
  </header>
}

view Asking(children: view()) {
  <div class="asking">
    <section class="questions">
      children()
      <StepButtons/>
    </section>
    <figure><Scene survey={answers.survey} shows_space={navigation.step == :space}/></figure>
  </div>
}

view StepButtons() {
  <footer class="step-buttons">
    if navigation.step.previous() is some(previous) {
      <button class="ghost" on.click={navigation.go_to(previous)}>
        <Icon name={icons.arrow_left}/>"Back"
      </button>
    }
    if navigation.step.next() is some(next) {
      <button class="primary" on.click={navigation.go_to(next)}>
        "Next: {next.label}"<Icon name={icons.arrow_right}/>
      </button>
    }
  </footer>
}
