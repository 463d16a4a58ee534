import ../rules/drying { History }
import ./path

const floor = 32.0

// Two years of water, as two hills if the wall dries out and as a climb if it doesn't. `most` is
// the number of grams at the top of the drawing.
pub view Sparkline(history: History, most: Int) {
  live points = List.filled_by(
    24,
    i => (F64(i + 1) * 5.0, floor - 30.0 * F64(history.grams[i]) / F64(max(most, 1))),
  )

  <svg class="sparkline" viewBox="0 0 120 34" aria-hidden="true">
    <path class="area" d={path.line([(0.0, floor)] + @points + [(120.0, floor)])}/>
    <path class="line" d={path.line([(0.0, floor)] + @points)}/>
  </svg>
}
