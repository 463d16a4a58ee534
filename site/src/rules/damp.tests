import ./samples { sound_signs }

test "a sound wall needs no repairs and no checks" {
  expect sound_signs.repairs() == [] and sound_signs.open_checks() == []
}

test "silence isn't taken for a sound wall" {
  expect Signs {}.open_checks() == [:tide_line, :outside, :stain]
  expect Signs { ..sound_signs, has_tide_line: :unsure }.open_checks() == [:tide_line]
  expect Signs { ..sound_signs, has_outside_fault: :unsure }.open_checks() == [:outside]
}

test "mold in cold corners is condensation, but a patch there needs the foil test" {
  mold = Signs { ..sound_signs, stain: :mold, timing: :cold_weather, place: :cold_spots }
  expect mold.stain_cause() == :condensation and not mold.asks_about_foil()

  patch = Signs { ..mold, stain: :patch }
  expect patch.stain_cause() == :unknown and patch.asks_about_foil()
  expect Signs { ..patch, foil: :room_side }.stain_cause() == :condensation
  expect Signs { ..patch, foil: :both_sides }.repairs() == [:within_wall]
  expect Signs { ..patch, foil: :dry }.stain_cause() == :unknown
}

test "a stain that's always damp leads to the plumbing, and then to the foil" {
  damp = Signs { ..sound_signs, stain: :patch, timing: :always_damp }
  expect damp.asks_about_pipe() and not damp.asks_about_foil()
  expect Signs { ..damp, has_wet_pipe: :yes }.repairs() == [:plumbing]
  expect Signs { ..damp, has_wet_pipe: :no }.asks_about_foil()
  expect Signs { ..damp, has_wet_pipe: :unsure, foil: :room_side }.stain_cause() == :unknown
}

test "a dry stain that stays dry under foil is an old one" {
  signs = Signs { ..sound_signs, stain: :patch, timing: :unchanging, foil: :dry }
  expect signs.stain_cause() == :old_stain and signs.open_checks() == []
}

test "foil that wasn't tried settles nothing, and nor does dry foil over a stain that's wet" {
  settled = Signs {
    ..sound_signs,
    stain: :patch,
    timing: :unchanging,
    has_wet_pipe: :no,
    foil: :dry,
  }

  expect settled.open_checks() == []
  expect Signs { ..settled, foil: :untried }.open_checks() == [:stain]
  expect Signs { ..settled, timing: :always_damp }.open_checks() == [:stain]
  expect Signs { ..settled, stain: :beads }.open_checks() == [:stain]
  expect Signs { ..settled, stain: :beads, timing: :unsure }.open_checks() == [:stain]
}

test "wet foil still counts after the earlier answers change" {
  signs = Signs {
    ..sound_signs,
    stain: :mold,
    timing: :cold_weather,
    place: :cold_spots,
    foil: :wall_side,
  }

  expect signs.asks_about_foil() and signs.repairs() == [:within_wall]
}

test "answers about a stain are ignored once there's no stain" {
  expect Signs { ..sound_signs, timing: :after_rain, foil: :wall_side }.repairs() == []
}

test "every fault is listed" {
  signs = Signs {
    has_tide_line: :yes,
    has_high_ground: :yes,
    has_outside_fault: :yes,
    stain: :patch,
    timing: :after_rain,
  }

  expect signs.repairs() == [:outside_fault, :rain, :rising_damp, :high_ground]
}

test "dry foil doesn't settle a stain that may follow the rain, for all the family knows" {
  stain: Stain = each(:patch, :mold)
  signs = Signs { ..sound_signs, stain, timing: :unsure, has_wet_pipe: :no, foil: :dry }
  expect signs.open_checks() == [:stain]
}
