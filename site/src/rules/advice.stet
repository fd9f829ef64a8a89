// The one thing that the player most needs to be told just now.
import ./calendar { Minute, day, hour }
import ./egg { is_covered }
import ./outlook { Outlook, Outlooks }
import ./ring { Slot, laid }
import ./season { Season }

// The first egg that would freeze, and how many more would.
pub data Frost { first: Slot, at: Minute, more: Int }
pub type Remedy = meal | heading

pub type Advice =
  | get_up
  | rest
  | chase_thief(slot: Slot)
  | slow_down
  | sit
  | find_center
  | save_eggs(frost: Frost, remedy: Remedy)
  | eat_now
  | eat_while_warm
  | brood(covered: Int, waiting: Int)
  | go_home
  | forage(day_number: Int)

pub fn Advice.is_urgent(self) -> Bool {
  self is :chase_thief(_) | :slow_down | :save_eggs(_, _) | :eat_now
}

// What the advice comes to, apart from its time of day, which can change with every tick.
pub fn Advice.gist(self) -> Advice {
  :save_eggs(frost, remedy) = self else return self
  :save_eggs(Frost { ..frost, at: 0 }, remedy)
}

pub fn Advice.text(self) -> Text {
  match self {
    :get_up => "Hold ↑ to get up and go foraging. The clock waits until she does."
    :rest => "The season is over."
    :chase_thief(slot) => "A thief is creeping up on {ring.names[slot]}. Chase it off!"
    :slow_down => "Too fast for the eggs! Brake with ↓, or leap the ring and land on the brakes."
    :sit => "Trim her heading with her tail, then hold ↓ to sit."
    :find_center => "Tiptoe into the bare center. Facing a pair covers the most eggs."
    :save_eggs(frost, :meal) => "{frost.text()} Go and eat."
    :save_eggs(frost, :heading) => "{frost.text()} Try another heading."
    :eat_now => "Her belly is empty, and she’s too cold to brood. Go and eat."
    :eat_while_warm => "The air is warm. This is the time to forage."
    :brood(covered, waiting) =>
      "She’s covering {covered} of {waiting.with_noun("egg", "eggs")}. Time flies while she sits."
    :go_home => "Home to the eggs. Line up early, and face the pair that can best bear the cold."
    :forage(day_number) => tips[(day_number - 1) % tips.size]
  }
}

fn Frost.text(self) -> Text {
  others = if @more > 0 { ", and {@more} more by noon" } else { "" }
  "{ring.names[@first]} would freeze at {calendar.time_of_day(@at)}{others}."
}

const tips: List<Text> = [
  "Run over seeds and beetles to fill her belly. Steer with ← and →.",
  "Lizards dodge. Swing her tail to turn faster than her feet can.",
  "Leap for dragonflies, and over thickets and boulders.",
]

pub fn advise(game: Season) -> Advice {
  spec is_outranked =
    game.mother.is_rushing_the_nest() or (game.thief is some(thief) and thief.is_a_threat())
  spec would_freeze = any one in outlook.as_shown(game) { one is some(:freezes(_)) }
  claim (result is :save_eggs(_, _))
    == (game.has_begun and game.mother.is_in_center() and would_freeze and not is_outranked)

  // She's sent to eat only if that would save every egg.
  claim if result is :save_eggs(frost, remedy) {
    is_frost_in(outlook.as_shown(game), frost)
      and (remedy == :meal) == is_frost_in(outlook.if_fed(game), none)
  }

  mother = game.mother
  if not game.has_begun { return :get_up }
  if game.is_over() { return :rest }
  if mother.is_rushing_the_nest() { return :slow_down }
  if game.thief is some(thief) and thief.is_a_threat() { return :chase_thief(thief.target) }
  if mother.is_in_center() and frost_in(outlook.as_shown(game)) is some(frost) {
    return :save_eggs(frost, if frost_in(outlook.if_fed(game)) is none { :meal } else { :heading })
  }

  if mother.is_sitting() { return advise_sitter(game) }

  is_leaving = mother.velocity().dot(mother.place) > 0.0
  if mother.is_in_center() and not (is_leaving and mother.speed > 40.0) { return :sit }
  if mother.is_on_mound() and not is_leaving { return :find_center }
  if game.belly >= 19 * hour or (game.now % day >= 11 * hour and game.belly >= 6 * hour) {
    return :go_home
  }

  :forage(calendar.day_number(game.now))
}

// Whether this names the first egg to freeze, at its own minute, and counts the others. A tie goes
// to the first in the ring.
spec fn is_frost_in(outlooks: [Outlook?], found: Frost?) -> Bool {
  frost = found else return every one in outlooks { one is not some(:freezes(_)) }
  frost.first < outlooks.size
    and outlooks[frost.first] == some(:freezes(frost.at))
    and frost.more + 1 == outlooks.count(one => one is some(:freezes(_)))
    and every slot, one in outlooks {
      if one is some(:freezes(at)) { frost.at < at or (frost.at == at and frost.first <= slot) }
    }
}

fn frost_in(outlooks: Outlooks) -> Frost? {
  claim is_frost_in(outlooks, result)

  var found: Frost? = none
  for slot in 0..laid {
    some(:freezes(at)) = outlooks[slot] else continue
    found = match found {
      some(frost) if frost.at <= at => Frost { ..frost, more: frost.more + 1 }
      some(frost) => Frost { first: slot, at, more: frost.more + 1 }
      none => Frost { first: slot, at, more: 0 }
    }
  }

  found
}

fn advise_sitter(game: Season) -> Advice {
  if game.is_hungry() { return :eat_now }
  if 3 * hour <= game.now % day < 10 * hour and game.belly < 14 * hour { return :eat_while_warm }
  (covers, waiting) = (game.covers(), game.clutch.waiting_slots())
  :brood(waiting.count(slot => is_covered(covers[slot])), waiting.size)
}
