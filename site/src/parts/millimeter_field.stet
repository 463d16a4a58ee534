// A field for a measurement. It hands on what was typed once that's finished, and not a key at a
// time, since 3500 mm would pass through 350. The browser only reports a change when the cursor
// leaves, so the field also hands it on as its step goes, or as the page is hidden or unloaded.

pub view MillimeterField(label: Str, mm: Int?, on.enter: Text) {
  var typed: Text? = none
  live saved = mm.map(it => "{it}") else ""

  action finish() {
    overlap if running

    text = @typed.take() else return
    if text != @saved { await on.enter(text) }
  }

  task finish_on_leaving {
    on_exit(() => finish())
    loop {
      await Window.wait_for(["visibilitychange", "pagehide"])
      finish()
    }
  }

  // A figure that's given later, as by the slider, takes the place of what was being typed.
  task follow {
    restart on mm

    @typed = none
  }

  <span class="input">
    <input
      inputmode="decimal"
      aria-label={label}
      value={@typed else @saved}
      on.input={@typed = value}
      on.change={finish()}
      on.blur={finish()}
    />
    <span>"mm"</span>
  </span>
}
