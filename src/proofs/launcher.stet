// A claim that compares two throws. It takes a function, since a lemma can't edit a board.
part of launcher

// Whatever the limit is changed to, a throw lands in the same cell or is refused alike, and leaves
// the same board.
internal fn limit_changes_no_play(
  allowed: [Angle],
  rules: Rules,
  effect_limit: EffectLimit?,
  board: Board,
  aim: Int,
  color: Color,
) -> Bool {
  require allowed.size > 0
  claim result

  launcher = Launcher(board.grid, allowed, rules)
  other = Launcher(board.grid, allowed, Rules { ..rules, effect_limit })
  prove identical(other.flights, launcher.flights)
  prove launcher.preview(board, aim).landing == other.preview(board, aim).landing
  var played = copy board, replayed = copy board
  landing = some(launcher.throw(edit played, aim, color).landing) catch _ { none }
  other_landing = some(other.throw(edit replayed, aim, color).landing) catch _ { none }

  // Both land where their previews show, and the claims on a throw then fix each berry's fate.
  prove landing == other_landing
  landing == other_landing and played == replayed
}
