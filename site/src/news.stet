// Tells the player what has happened at the nest, which may be far off the screen.
import widgets/toasts
import ./rules/ring { names }
import ./rules/season { Event, Season }

// A toast takes the kind of its gravest topic, and these are in that order.
table Topic  | kind: toasts.Kind {
  trampled   | :error
  stolen     | :error
  chilled    | :error
  cracked    | :warning
  hatched    | :success
  thief_fled | :info
  rains_came | :info
}

data Item { topic: Topic, egg_name: Text = "" }

// What the toast is telling of. Eggs often hatch or freeze together, so news that comes while it's
// up joins it, where a toast for each would hide the nest.
var told = List<Item>()

pub fn announce(events: [Event], game: Season) {
  fresh = events.filter_map(event => item_for(event, game))
  if fresh.is_empty() { return }
  @told = if show_toast.running { @told + fresh } else { fresh }
  (kind, text) = bulletin(@told)
  show_toast(kind, text)
}

pub fn clear() { show_toast.stop() }

// Only a toast with a button goes when its action is stopped. style.css hides the button.
action show_toast(kind: toasts.Kind, text: Text) {
  restart if running

  _ = await toasts.show_with_button(text, "Dismiss", kind: kind, duration: 4s)
}

fn item_for(event: Event, game: Season) -> Item? {
  match event {
    :hatched(slot) => Item { topic: :hatched, egg_name: names[slot] }
    :cracked(slot) => Item { topic: :cracked, egg_name: names[slot] }
    :lost(slot) => match game.clutch.eggs[slot].fate {
      :lost(_, :chilled) => Item { topic: :chilled, egg_name: names[slot] }
      :lost(_, :trampled) => Item { topic: :trampled, egg_name: names[slot] }
      :lost(_, :stolen) => Item { topic: :stolen, egg_name: names[slot] }
      else => none  // The rains are announced once, however many eggs they take.
    }
    :thief_fled => Item { topic: :thief_fled }
    :rains_came => Item { topic: :rains_came }
    else => none
  }
}

fn bulletin(items: [Item]) -> (toasts.Kind, Text) {
  topics = Topic.all.filter(topic => items.any(item => item.topic == topic))
  headlines = topics.map(topic => {
    headline(topic, items.filter(item => item.topic == topic).map(item => item.egg_name))
  })

  (topics[0].kind, headlines.join(" "))
}

fn headline(topic: Topic, eggs: [Text]) -> Text {
  last = eggs.size - 1
  who = if last == 0 { eggs[0] } else { "{eggs[..last].join(", ")} and {eggs[last]}" }
  (was, has, one) = if last == 0 { ("was", "has", "it") } else { ("were", "have", "one") }
  match topic {
    :trampled => "{who} {was} trampled."
    :stolen => "The thief took {who}."
    :chilled => "{who} {was} lost to the cold."
    :cracked => "She cracked {who}. One more careless step will break {one}."
    :hatched => "{who} {has} hatched!"
    :thief_fled => "The thief has fled."
    :rains_came => "The rains have come."
  }
}
