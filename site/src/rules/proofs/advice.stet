// The steps of `no_worse_than_today`.
part of advice

// A face moves in by what comes off it, and out by what's added on its side.
proof fn face_moves(choice: Choice, wall: Wall, side: Side) {
  require wall.layers().any(is_masonry)

  spec added = if choice.system.side == side { choice.added() } else { [] }
  spec today = cover(wall.layers(), side)
  spec finished = cover(choice.finished(wall), side)
  claim total_mm(finished) == total_mm(today) - total_mm(wall.stripped(side)) + total_mm(added)

  prove every layer in choice.added() { not is_masonry(layer) }
  spec count = finish_count(wall.layers(), side) - wall.stripping.on(side)
  prove finish_count(wall.kept(), side) == count
  prove finish_count(choice.finished(wall), side) == count + added.size
  spec kept = cover(wall.kept(), side)
  if side == :outside {
    prove today == wall.stripped(side) + kept
    prove finished == added + kept
  } else {
    prove today == kept + wall.stripped(side)
    prove finished == kept + added
  }
}
