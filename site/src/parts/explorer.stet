// A close look at one choice, a month at a time.
import icons { Icon }
import extra/zoomable { Zoomable }
import ../answers
import ../drawing/plot { Plot }
import ../drawing/profile { Profile }
import ../rules/advice { Comparison }
import ../rules/conditions { Month }
import ../rules/estimate { estimate }
import ../rules/insulation { Choice, System }
import ../rules/trial { Trial }
import ../words/verdicts { explain_shortfall, explain_verdict, name_verdict }
import ../words/water { describe_month }
import ./layer_list { LayerList }
import ./method { Method }
import ./month_bars { MonthBars }
import ./month_table { MonthTable }

pub view Explorer(comparison: Comparison, trial: Trial, on.examine: Choice, on.choose) {
  var month = trial.history.wettest_month() else Month.january
  var plot = Plot.heat

  live layers = trial.choice.finished(answers.survey.wall)
  live found = estimate(@layers, answers.survey.year())

  action play_year() {
    skip if running

    for each_month in Month.all {
      @month = each_month
      await sleep(900ms)
    }
  }

  fn show_month(chosen: Month) {
    play_year.stop()
    @month = chosen
  }

  <section id="explorer" tabindex="-1">
    <hgroup>
      <h2>"A year inside the wall"</h2>
      <p>"Water collects where the two lines meet. Try another month, thickness or material."</p>
    </hgroup>
    <Picker comparison={comparison} choice={trial.choice} on.examine={on.examine(value)}/>
    <div class="row go-with">
      <button class="primary" disabled={trial.shortfall is not none} on.click={on.choose()}>
        "Go with this one"
      </button>
      if trial.shortfall is some(shortfall) {
        <p>"This one can't be recommended, as {explain_shortfall(shortfall)}."</p>
      } else if trial.choice == answers.survey.choice {
        <p>"This is your choice."</p>
      }
    </div>
    <div class="viewer">
      <figure>
        <div class="row">
          <h3>{@month.label}</h3>
          <div class="segmented end" role="group" aria-label="What to plot">
            for option in Plot.all {
              <button aria-pressed={option == @plot} on.click={@plot = option}>
                {option.label}
              </button>
            }
          </div>
        </div>
        <Zoomable label="The cross section" most={4.0}>
          <Profile
            layers={@layers}
            snapshot={@found.in_month(@month)}
            plot={@plot}
            axis={@plot.axis(@found)}
          />
        </Zoomable>
        <figcaption>
          <p class="key">
            <span class="upper">{@plot.upper_name}</span>
            <span class="lower">{@plot.lower_name}</span>
            <span class="water">"Water"</span>
          </p>
          <h4>"Layers, from the outside in"</h4>
          <LayerList wall={answers.survey.wall} choice={trial.choice}/>
        </figcaption>
      </figure>
      <div class="year">
        <div class="row">
          <h3>"Water held"</h3>
          <button
            class="end"
            on.click={if play_year.running { play_year.stop() } else { play_year() }}
          >
            if play_year.running {
              <Icon name={icons.square}/> "Stop"
            } else {
              <Icon name={icons.play}/> "Play the year"
            }
          </button>
        </div>
        <MonthBars
          history={trial.history}
          limit={trial.choice.system.most_grams}
          chosen={@month}
          on.choose={show_month(value)}
        />
        <p class="month-note">{describe_month(@layers, @found, @month)}</p>
        <p class="outcome" role="status" data-shortfall={trial.shortfall}>
          <strong>"{name_verdict(trial.shortfall)}. "</strong>
          {explain_verdict(trial, answers.survey)}
        </p>
      </div>
    </div>
    <MonthTable layers={@layers} estimate={@found}/>
    <Method/>
  </section>
}

view Picker(comparison: Comparison, choice: Choice, on.examine: Choice) {
  fn pick_system(system: System) {
    if comparison.candidate(system) is some(candidate) {
      on.examine(comparison.leading(candidate).choice)
    }
  }

  <div class="picker">
    <select aria-label="Insulation to look at" value={choice.system} on.change={pick_system(value)}>
      for candidate in comparison.candidates key candidate.system {
        <option value={candidate.system.name}>{candidate.system.label}</option>
      }
    </select>
    if comparison.candidate(choice.system) is some(candidate) {
      <div class="sizes" role="group" aria-label="Thickness to look at">
        for trial in candidate.trials key trial.choice.mm {
          <button
            class="plain"
            data-shortfall={trial.shortfall}
            aria-pressed={trial.choice == choice}
            on.click={on.examine(trial.choice)}
          >
            "{trial.choice.mm} mm"
            <small>{name_verdict(trial.shortfall)}</small>
          </button>
        }
      </div>
    }
  </div>
}
