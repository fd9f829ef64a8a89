// Tells the player what has happened at the nest, which may be far off the screen.
import widgets/toasts
import ./rules/ring { names }
import ./rules/season { Event, Season }

pub fn announce(event: Event, game: Season) {
  (kind, text) = headline(event, game) else return
  toasts.show(text, kind: kind, duration: 4s)
}

fn headline(event: Event, game: Season) -> (toasts.Kind, Text)? {
  match event {
    :hatched(slot) => (:success, "{names[slot]} has hatched!")
    :cracked(slot) => (:warning, "She cracked {names[slot]}. One more careless step will break it.")
    :lost(slot) => match game.clutch.eggs[slot].fate {
      :lost(_, :chilled) => (:error, "{names[slot]} was lost to the cold.")
      :lost(_, :trampled) => (:error, "{names[slot]} was trampled.")
      :lost(_, :stolen) => (:error, "The thief took {names[slot]}.")
      else => none  // The rains are announced once, however many eggs they take.
    }
    :thief_fled => (:info, "The thief has fled.")
    :rains_came => (:info, "The rains have come.")
    else => none
  }
}
