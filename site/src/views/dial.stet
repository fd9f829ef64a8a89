// Small plans of the nest. The dial lets the player choose a heading from far away, and the record
// has one of each night.
import icons { Icon }
import ../draw/guides { color_of }
import ../rules/calendar { Minute }
import ../rules/clutch { Clutch, Tally }
import ../rules/egg { Cover, Egg, Fate }
import ../rules/feathers { Fan, Pose }
import ../rules/night { Plan }
import ../rules/outlook
import ../rules/plane { Point, along }
import ../rules/ring { Slot, laid }

const scale = 2.0

pub view Dial(clutch: Clutch, now: Minute, pose: Pose, is_sitting: Bool) {
  live needs_cover = outlook.needs_cover(clutch, now)

  <section class="panel dial" aria-label="The eggs">
    <svg viewBox="-128 -128 256 256">
      <Mother pose={pose} is_sitting={is_sitting}/>
      for slot in 0..laid {
        <Reading slot={slot} one={clutch.eggs[slot]} needs_cover={@needs_cover[slot]}/>
      }
    </svg>
    <Count tally={clutch.tally()}/>
  </section>
}

pub view NightPlan(plan: Plan) {
  live covers = plan.covers()
  live states = List.filled_by(laid, slot => state_in(plan.fates[slot], @covers[slot]))
  live label = List.filled_by(laid, slot => "{ring.names[slot]} {@states[slot]}").join(", ")

  <svg viewBox="-128 -128 256 256" role="img" aria-label={@label}>
    if plan.pose is some(pose) { <Mother pose={pose} is_sitting={true}/> }
    for slot in 0..laid {
      <g transform={moved_to(ring.place(slot) * scale)}>
        if plan.fates[slot] is :waiting {
          <circle class="waiting" class.covered={egg.is_covered(@covers[slot])} r="13"/>
        } else {
          <Outcome fate={plan.fates[slot]}/>
        }
      </g>
    }
  </svg>
}

fn state_in(fate: Fate, cover: Cover) -> Text {
  match fate {
    :waiting => "{cover}% covered"
    :hatched(_) => "hatched"
    :lost(_, _) => "lost"
  }
}

view Mother(pose: Pose, is_sitting: Bool) {
  <g class="feathers" class.sitting={is_sitting} transform="scale({scale})">
    for i, fan in pose.fans() key i { <path d={outline(fan)}/> }
  </g>
  <path class="beak" d="M0 -34 L8 -12 L-8 -12 Z" transform="rotate({pose.heading.to_fixed(0)})"/>
}

pub view Count(tally: Tally) {
  <ul class="tally">
    <li><b>"{tally.hatched}"</b>" hatched"</li>
    <li><b>"{tally.waiting}"</b>" waiting"</li>
    <li><b>"{tally.lost}"</b>" lost"</li>
  </ul>
}

// The number is the egg's warmth, and the ring around it is how far its chick has grown.
view Reading(slot: Slot, one: Egg, needs_cover: Bool) {
  <g
    class="egg"
    class.frail={one.is_frail()}
    role="img"
    aria-label="{ring.names[slot]}: {describe(one, needs_cover)}"
    transform={moved_to(ring.place(slot) * scale)}
  >
    match one.fate {
      :waiting => {
        <circle class="track" r="17.5"/>
        <circle
          class="growth"
          r="17.5"
          pathLength="100"
          stroke-dasharray="{one.percent_grown()} 100"
        />
        <circle class="shell" r="14" fill={color_of(one.condition())}/>
        <text>"{calendar.whole_degrees(one.warmth)}°"</text>
        if needs_cover { <Snowflake slot={slot}/> }
      }
      else => <Outcome fate={one.fate}/>
    }
  </g>
}

// An egg that's no longer waiting.
view Outcome(fate: Fate) {
  if fate is :hatched(_) {
    <circle class="hatched" r="15"/>
    <path class="mark" d="M-7 0 L-2 6 L7 -6"/>
  } else {
    <circle class="lost" r="15"/>
    <path class="mark" d="M-5 -5 L5 5 M5 -5 L-5 5"/>
  }
}

// It stands on the inner side of its egg, clear of the warmth and of the ring of growth.
view Snowflake(slot: Slot) {
  <g class="snowflake" transform={moved_to(along(ring.bearing(slot), -32.0))}>
    <circle r="13"/>
    <Icon name={icons.snowflake} x="-11" y="-11" width="22" height="22"/>
  </g>
}

fn describe(one: Egg, needs_cover: Bool) -> Text {
  if one.fate is :hatched(_) { return "hatched" }
  if not one.is_waiting() { return "lost" }
  var words =
    "{calendar.whole_degrees(one.warmth)}°, {one.condition().name}, {one.percent_grown()}% grown"
  if one.is_frail() { words.add(", frail") }
  if one.is_cracked { words.add(", cracked") }
  if needs_cover { words.add(", needs cover") }
  words
}

fn moved_to(place: Point) -> Text { "translate({place.x.to_fixed(1)} {place.y.to_fixed(1)})" }

fn outline(fan: Fan) -> Text {
  corners = [0.0, -1.0, 1.0].map(side => {
    at = fan.pivot + along(fan.bearing + side * fan.half_angle, side.abs() * fan.reach)
    "{at.x.to_fixed(0)} {at.y.to_fixed(0)}"
  })

  "M{corners[0]} L{corners[1]} A{fan.reach} {fan.reach} 0 0 1 {corners[2]} Z"
}
