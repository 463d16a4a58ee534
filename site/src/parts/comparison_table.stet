// The choices side by side, each at its best thickness or at the family's.
import fields
import extra/data_table { column }
import ../answers
import ../drawing/sparkline { Sparkline }
import ../rules/advice { Comparison }
import ../rules/insulation { Choice }
import ../rules/trial { Trial }
import ../words/choices { describe_space_taken }
import ../words/phrases { grams }
import ../words/verdicts { explain_ruled_out, name_verdict }
import ../words/water { describe_place }

// What the table sorts by. `position` is the candidate's place in the comparison.
data Line { position: Int, name: Text, mm: Int, heat_loss: F64, peak: Int }
Line is fields.Fields

pub view ComparisonTable(comparison: Comparison, on.examine: Choice) {
  live trials = comparison.candidates.map(candidate => comparison.leading(candidate))
  live is_chosen = comparison.recommends_own_choice(answers.survey)
  live most = @trials.map(trial => trial.history.peak()).max() else 0
  live lines = List.filled_by(@trials.size, i => Line {
    position: i,
    name: @trials[i].choice.system.label,
    mm: @trials[i].choice.mm,
    heat_loss: @trials[i].heat_loss,
    peak: @trials[i].history.peak(),
  })

  live columns = [
    column("name", "Insulation"),
    column("mm", "Thickness"),
    column("heat_loss", "Heat loss"),
    column("peak", "Most water"),
    column("place", "Where it collects", cell_class: "wrap", has_data: false),
    column("years", "Over two years", cell_class: "wide-only", has_data: false),
    column("verdict", "Verdict", cell_class: "card-top", has_data: false),
  ]
  live table = data_table.table(@lines, line => line.name, @columns)

  <section id="comparison">
    <hgroup>
      <h2>"The choices, side by side"</h2>
      <p>
        "Each is shown at its best thickness for your wall, or at its thinnest if none will do. "
        if @is_chosen { "Your own choice is at the thickness that you chose. " }
        "1,000 g/m² is a liter of water in each square meter of wall."
      </p>
    </hgroup>
    <div class="panel">
      <data_table.Table table={@table} label="Insulation choices">
        view cell(line, field) {
          if @trials.get(line.position) is some(trial) {
            <Cell
              trial={trial}
              field={field}
              most={@most}
              is_recommended={comparison.recommended?.choice == trial.choice}
              on.examine={on.examine(trial.choice)}
            />
          }
        }
      </data_table.Table>
    </div>
    <RuledOut comparison={comparison}/>
  </section>
}

view Cell(trial: Trial, field: Str, most: Int, is_recommended: Bool, on.examine) {
  live system = trial.choice.system

  match field {
    "name" => {
      <span class="system">
        <span class="swatch" data-material={@system.core}></span>
        <button class="link" on.click={on.examine()}>{@system.label}</button>
      </span>
      <small>
        "{if @system.is_breathable { "Breathable" } else { "Sealed" }}, {@system.side.name}"
      </small>
    }
    "mm" => {
      "{trial.choice.mm} mm"
      <small>{describe_space_taken(trial.choice, answers.survey.wall)}</small>
    }
    "heat_loss" => "{trial.heat_loss.to_fixed(2)} W/m²K"
    "peak" => {
      {grams(trial.history.peak())} <small>"limit {@system.most_grams.with_commas()}"</small>
    }
    "place" => {
      layers = trial.choice.finished(answers.survey.wall)
      <span class="where">
        {trial.wettest_mm.map(mm => describe_place(layers, mm)) else "nowhere"}
      </span>
    }
    "years" => <Sparkline history={trial.history} most={most}/>
    else => {
      <span class="stamp" class.is-recommended={is_recommended} data-shortfall={trial.shortfall}>
        if is_recommended { "Recommended" } else { {name_verdict(trial.shortfall)} }
      </span>
    }
  }
}

pub view RuledOut(comparison: Comparison) {
  if not comparison.ruled_out.is_empty() {
    <ul class="ruled-out">
      for reason in explain_ruled_out(comparison.ruled_out) { <li>{reason}</li> }
    </ul>
  }
}
