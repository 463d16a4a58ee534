// The questions about damp. Each follow-up appears under the answer that calls for it.
import ../answers
import ../parts/options { Options }
import ../rules/damp { Foil, Place, Reply, Stain, Timing }
import ../words/findings { explain_cause }

live signs = answers.survey.signs

pub view DampStep() {
  <hgroup>
    <h2>"How does it get wet?"</h2>
    <p>"A leak and condensation can leave much the same mark, but they need different cures."</p>
  </hgroup>
  <ReplyOptions
    id="outside"
    question="Outside, is there a fault that lets water in?"
    help="Look for a spilling gutter, a split downpipe, cracks or open joints."
    chosen={@signs.has_outside_fault}
    on.choose={answers.change(it => it.signs.has_outside_fault = value)}
  />
  <ReplyOptions
    id="tide"
    question="Near the floor, is there a tide line?"
    help="White salts, crumbling plaster or a rotten baseboard count too."
    chosen={@signs.has_tide_line}
    on.choose={answers.change(it => it.signs.has_tide_line = value)}
  />
  if @signs.asks_about_ground() {
    <div class="follow-up">
      <ReplyOptions
        id="ground"
        question="Is the ground outside higher than the floor?"
        help="Say yes if water stands against the wall after rain, too."
        chosen={@signs.has_high_ground}
        on.choose={answers.change(it => it.signs.has_high_ground = value)}
      />
    </div>
  }
  <Options
    id="stain"
    question="Higher up, what can you see on the wall?"
    help="If there are several marks, answer for the one that's most like a leak."
    options={Stain.all}
    chosen={@signs.stain}
    label={it => it.label}
    hint={_ => ""}
    on.choose={answers.change(it => it.signs.stain = value)}
  />
  if @signs.has_stain() { <StainQuestions/> }
}

view StainQuestions() {
  <div class="follow-up">
    <Options
      id="timing"
      question="When is it at its worst?"
      options={Timing.all}
      chosen={@signs.timing}
      label={it => it.label}
      hint={_ => ""}
      on.choose={answers.change(it => it.signs.timing = value)}
    />
    if @signs.asks_about_place() {
      <Options
        id="place"
        question="Where is it?"
        options={Place.all}
        chosen={@signs.place}
        label={it => it.label}
        hint={_ => ""}
        on.choose={answers.change(it => it.signs.place = value)}
      />
    }
    if @signs.asks_about_pipe() {
      <ReplyOptions
        id="pipe"
        question="Is a pipe, tank or bath near it wet or dripping?"
        help="Check the floor above too, and whether the heating keeps losing pressure."
        chosen={@signs.has_wet_pipe}
        on.choose={answers.change(it => it.signs.has_wet_pipe = value)}
      />
    }
    if @signs.asks_about_foil() {
      <Options
        id="foil"
        question="Try the foil test. Which side gets wet?"
        help="Dry the mark, tape kitchen foil over it on all four edges, and leave it for a few cold, rainy days."
        options={Foil.all}
        chosen={@signs.foil}
        label={it => it.label}
        hint={_ => ""}
        on.choose={answers.change(it => it.signs.foil = value)}
      />
    }
    <p class="finding" role="status" data-cause={@signs.stain_cause()}>
      {explain_cause(@signs.stain_cause())}
    </p>
  </div>
}

view ReplyOptions(id: HtmlName, question: Str, help: Str, chosen: Reply?, on.choose: Reply) {
  <Options
    id={id}
    question={question}
    help={help}
    options={Reply.all}
    chosen={chosen}
    label={it => it.label}
    hint={_ => ""}
    on.choose={on.choose(value)}
  />
}
