// A small plan of the nest, so that the player can choose a heading from far away.
import icons { Icon }
import ../draw/guides { color_of }
import ../rules/calendar { Minute }
import ../rules/clutch { Clutch, Tally }
import ../rules/egg { Egg }
import ../rules/feathers { Fan, Pose }
import ../rules/outlook
import ../rules/plane { along }
import ../rules/ring { Slot, laid }

const scale = 2.0

pub view Dial(clutch: Clutch, now: Minute, pose: Pose, is_sitting: Bool) {
  live needs_cover = outlook.needs_cover(clutch, now)

  <section class="panel dial" aria-label="The eggs">
    <svg viewBox="-128 -128 256 256">
      <g class="feathers" class.sitting={is_sitting} transform="scale({scale})">
        for i, fan in pose.fans() key i { <path d={outline(fan)}/> }
      </g>
      <path
        class="beak"
        d="M0 -34 L8 -12 L-8 -12 Z"
        transform="rotate({pose.heading.to_fixed(0)})"
      />
      for slot in 0..laid { <Reading slot={slot} one={clutch.eggs[slot]} needs_cover={@needs_cover[slot]}/> }
    </svg>
    <Count tally={clutch.tally()}/>
  </section>
}

pub view Count(tally: Tally) {
  <ul class="tally">
    <li><b>"{tally.hatched}"</b>" hatched"</li>
    <li><b>"{tally.waiting}"</b>" waiting"</li>
    <li><b>"{tally.lost}"</b>" lost"</li>
  </ul>
}

// The number is the egg's warmth, and the ring around it is how far its chick has grown.
view Reading(slot: Slot, one: Egg, needs_cover: Bool) {
  live place = ring.place(slot) * scale

  <g
    class="egg"
    class.frail={one.is_frail()}
    role="img"
    aria-label="{ring.names[slot]}: {describe(one, needs_cover)}"
    transform="translate({@place.x.to_fixed(1)} {@place.y.to_fixed(1)})"
  >
    match one.fate {
      :waiting => {
        <circle class="track" r="17.5"/>
        <circle
          class="growth"
          r="17.5"
          pathLength="100"
          stroke-dasharray="{one.percent_grown()} 100"
        />
        <circle class="shell" r="14" fill={color_of(one.condition())}/>
        <text>"{calendar.whole_degrees(one.warmth)}°"</text>
        if needs_cover { <Snowflake slot={slot}/> }
      }
      :hatched(_) => {
        <circle class="hatched" r="15"/>
        <path class="mark" d="M-7 0 L-2 6 L7 -6"/>
      }
      :lost(_, _) => {
        <circle class="lost" r="15"/>
        <path class="mark" d="M-5 -5 L5 5 M5 -5 L-5 5"/>
      }
    }
  </g>
}

// It stands on the inner side of its egg, clear of the warmth and of the ring of growth.
view Snowflake(slot: Slot) {
  live place = along(ring.bearing(slot), -32.0)

  <g class="snowflake" transform="translate({@place.x.to_fixed(1)} {@place.y.to_fixed(1)})">
    <circle r="13"/>
    <Icon name={icons.snowflake} x="-11" y="-11" width="22" height="22"/>
  </g>
}

fn describe(one: Egg, needs_cover: Bool) -> Text {
  if one.fate is :hatched(_) { return "hatched" }
  if not one.is_waiting() { return "lost" }
  var words =
    "{calendar.whole_degrees(one.warmth)}°, {one.condition().name}, {one.percent_grown()}% grown"
  if one.is_frail() { words.add(", frail") }
  if one.is_cracked { words.add(", cracked") }
  if needs_cover { words.add(", needs cover") }
  words
}

fn outline(fan: Fan) -> Text {
  corners = [0.0, -1.0, 1.0].map(side => {
    at = fan.pivot + along(fan.bearing + side * fan.half_angle, side.abs() * fan.reach)
    "{at.x.to_fixed(0)} {at.y.to_fixed(0)}"
  })

  "M{corners[0]} L{corners[1]} A{fan.reach} {fan.reach} 0 0 1 {corners[2]} Z"
}
