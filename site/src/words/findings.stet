// What the page says about damp.
import ../rules/damp { Cause }

pub table explain_cause(cause: Cause) -> Str {
  :no_stain     => "There's no stain higher up the wall."
  :rain         => "The stain looks like a leak. A mark that follows the rain is rain getting in."
  :plumbing     => "The stain looks like a leak from the plumbing."
  :within_wall  => "The stain looks like a leak. Water behind the foil has come from inside the wall."
  :condensation => "The stain looks like condensation: the room's own vapor, settling on a cold wall."
  :old_stain    => "The stain looks like an old one, whose cause has gone."
  :unknown      => "So far, neither a leak nor condensation can be ruled out."
}
