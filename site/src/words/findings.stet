// What the page says about damp.
import ../rules/damp { Cause, Check, Repair }

pub table explain_cause(cause: Cause) -> Str {
  :no_stain     => "There's no stain higher up the wall."
  :rain         => "The stain looks like a leak. A mark that follows the rain is rain getting in."
  :plumbing     => "The stain looks like a leak from the plumbing."
  :within_wall  => "The stain looks like a leak. Water behind the foil has come from inside the wall."
  :condensation => "The stain looks like condensation: the room's own vapor, settling on a cold wall."
  :old_stain    => "The stain looks like an old one, whose cause has gone."
  :unknown      => "So far, neither a leak nor condensation can be ruled out."
}

// Something to do, under a short title.
pub data Task { title: Str, detail: Str }

pub fn describe_repair(repair: Repair) -> Task {
  match repair {
    :outside_fault => Task {
      title: "Mend the fault outside",
      detail: "Clear or replace gutters and downpipes, and fill cracks and open joints with lime mortar.",
    }
    :rain => Task {
      title: "Find where the rain gets in",
      detail: "Watch the wall in a downpour. Look above the stain, at the roof's edge, the sills and the joints.",
    }
    :plumbing => Task {
      title: "Stop the plumbing leak",
      detail: "Have the pipe or the seal mended, and check any timber that it has been wetting.",
    }
    :within_wall => Task {
      title: "Trace the water inside the wall",
      detail: "The foil shows that it isn't from the room. Suspect a buried pipe, a flue or rain in the wall's core.",
    }
    :rising_damp => Task {
      title: "Deal with the damp at the foot of the wall",
      detail: "Check the drains, and look for cement render or a concrete floor that forces ground water up the wall.",
    }
    :high_ground => Task {
      title: "Lower the ground outside",
      detail: "It should be about 150 mm below the floor and slope away. Ask how deep the footings go before you dig.",
    }
  }
}

pub fn describe_check(check: Check) -> Task {
  match check {
    :outside => Task {
      title: "Look at the outside in heavy rain",
      detail: "See whether the gutters cope, and whether water runs down the wall or into cracks.",
    }
    :tide_line => Task {
      title: "Look along the foot of the wall",
      detail: "Move the furniture, and look for a tide line, white salts or soft plaster.",
    }
    :stain => Task {
      title: "Settle the cause of any stain",
      detail: "Note when it gets worse, feel any pipes nearby, and try the foil test in cold, rainy weather.",
    }
  }
}
