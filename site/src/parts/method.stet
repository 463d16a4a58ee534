import ../rules/advice { target_heat_loss }
import ../rules/mold { least_humidity }

pub view Method() {
  <details class="panel method">
    <summary>"How the estimate works, and what it leaves out"</summary>
    <p>
      "It uses Glaser's method. Heat and vapor flow steadily through the layers in each month's "
      "average weather, and vapor condenses wherever the wall is too cold to carry it. A small share "
      "of the driving rain is added at the masonry's inner face. The wall starts dry one October, "
      "and the drawings show its second year."
    </p>
    <p>
      "A thickness passes if it fits your space, stays under its limit for water, leaves the wall "
      "completely dry at some time in each year, and loses less heat than the wall does today. "
      "The page's favorite is the warmest that passes. Among those "
      "that reach {target_heat_loss} W/m²K, breathable ones come first, and then the driest. "
      "The favorite is recommended, unless you go with another that passes."
    </p>
    <p>
      "Mold doesn't count against a choice, since insulation only warms the wall's face. You're warned "
      "of it if the humidity there reaches {least_humidity}% in any month."
    </p>
    <p>
      "The estimate leaves out sunshine, drafts behind the insulation, salts, frost, timbers in the "
      "wall and the way that real materials wick and store water. Your own wall may "
      "differ greatly from the sample, so have a surveyor check the result before you build."
    </p>
  </details>
}
