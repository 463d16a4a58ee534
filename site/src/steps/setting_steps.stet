// The two steps about what's on either side of the wall.
import ../answers
import ../parts/options { Options }
import ../rules/conditions { Airing, Climate, Exposure, Heating, Room }

live setting = answers.survey.setting

pub view RoomStep() {
  <hgroup>
    <h2>"How is the room used?"</h2>
    <p>"Cooking, washing and breathing all make vapor, and in winter it pushes into the wall."</p>
  </hgroup>
  <Options
    id="room"
    question="Which room is it?"
    options={Room.all}
    chosen={@setting.room}
    label={it => it.label}
    hint={it => it.hint}
    on.choose={answers.change(it => it.setting.room = value)}
  />
  <Options
    id="heating"
    question="How well is it heated?"
    options={Heating.all}
    chosen={@setting.heating}
    label={it => it.label}
    hint={it => it.hint}
    on.choose={answers.change(it => it.setting.heating = value)}
  />
  <Options
    id="airing"
    question="How is it aired?"
    options={Airing.all}
    chosen={@setting.airing}
    label={it => it.label}
    hint={it => it.hint}
    on.choose={answers.change(it => it.setting.airing = value)}
  />
}

pub view WeatherStep() {
  <hgroup>
    <h2>"What weather does it face?"</h2>
    <p>
      "Some rain always soaks into an old wall. Once it's insulated, that still has to get out."
    </p>
  </hgroup>
  <Options
    id="climate"
    question="Which climate is most like yours?"
    options={Climate.all}
    chosen={@setting.climate}
    label={it => it.label}
    hint={it => it.hint}
    on.choose={answers.change(it => it.setting.climate = value)}
  />
  <Options
    id="exposure"
    question="How exposed is this wall?"
    options={Exposure.all}
    chosen={@setting.exposure}
    label={it => it.label}
    hint={it => it.hint}
    on.choose={answers.change(it => it.setting.exposure = value)}
  />
}
