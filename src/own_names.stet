// Builds a vocabulary of singles around the syllables that goods are named for. The names aren't
// kept calls, so a ceiling has to come from a search that ignores them.
import ./budget { Budget }
import ./ceiling { Pair, limits_room }
import ./room { Room }
import ./roster { Roster }

// Takes every name that's safe, even if that leaves less room.
pub fn beside_kept(kept: Roster, names: [Pair], edit budget: Budget) -> Room {
  claim limits_room(kept.firsts, kept.seconds, kept.calls, result.ceiling)

  var named = copy kept
  _ = named.offer(names)
  if named.calls.size == kept.calls.size { return Room.beside(kept, edit budget) }

  var plain = Room { calls: [], ceiling: 0 }
  budget.share(2, (edit half) => { plain = Room.beside(kept, edit half) })
  whole = complete(named, plain.calls, kept.calls.size + plain.ceiling, edit budget)
  Room { calls: whole.calls[kept.calls.size..], ceiling: plain.ceiling }
}

// Adds what fits of the calls that were found without the names, and searches if that's too few.
fn complete(named: Roster, found: [Pair], enough: Size, edit budget: Budget) -> Roster {
  adapted = filled(named, found)
  if adapted.calls.size >= enough { return adapted }

  searched = filled(named, Room.beside(named, edit budget).calls)
  if searched.calls.size > adapted.calls.size { searched } else { adapted }
}

fn filled(take roster: Roster, preferred: [Pair]) -> Roster {
  _ = roster.offer(preferred)
  roster.fill()
  roster
}
