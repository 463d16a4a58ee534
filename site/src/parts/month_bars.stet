// The water in the wall at the end of each month. Each bar is also the button for its month.
import ../rules/conditions { Month }
import ../rules/drying { History }
import ../words/phrases { grams }

pub view MonthBars(history: History, limit: Int, chosen: Month, on.choose: Month) {
  live most = max(history.peak(), limit)

  <div class="month-bars" role="group" aria-label="Water held at the end of each month">
    <div class="limit" style.bottom="calc(1.5rem + {share(limit, @most)} * var(--bar-height))">
      <span>"Limit {grams(limit)}"</span>
    </div>
    for month in Month.all {
      held = history.held(month)
      <button
        class="plain"
        aria-label="{month.label}: {grams(held)}"
        aria-pressed={month == chosen}
        on.click={on.choose(month)}
      >
        <span class="bar" style.height="calc({share(held, @most)} * var(--bar-height))"></span>
        <span class="initial">{month.label.first_bytes(1)}</span>
      </button>
    }
  </div>
}

fn share(part: Int, whole: Int) -> F64 { (F64(part) / F64(whole)).round_to(3) }
