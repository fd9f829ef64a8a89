// The live plan of the nest, which lets the player choose a heading from far away.
import icons { Icon }
import ../draw/guides { color_of }
import ../rules/calendar { Minute }
import ../rules/clutch { Clutch }
import ../rules/egg { Egg }
import ../rules/feathers { Pose }
import ../rules/outlook
import ../rules/plane { along }
import ../rules/ring { Slot, laid }
import ./count { Count }
import ./ring_plan { Outcome, RingPlan, moved_to, moved_to_egg }

pub view Dial(clutch: Clutch, now: Minute, pose: Pose, is_sitting: Bool) {
  live needs_cover = outlook.needs_cover(clutch, now)

  <section class="panel dial" aria-label="The eggs">
    <RingPlan pose={pose} is_sitting={is_sitting}>
      for slot in 0..laid {
        <Reading slot={slot} one={clutch.eggs[slot]} needs_cover={@needs_cover[slot]}/>
      }
    </RingPlan>
    <Count tally={clutch.tally()}/>
  </section>
}

// The number is the egg's warmth, and the ring around it is how far its chick has grown.
view Reading(slot: Slot, one: Egg, needs_cover: Bool) {
  <g
    class="egg"
    class.frail={one.is_frail()}
    role="img"
    aria-label="{ring.names[slot]}: {describe(one, needs_cover)}"
    transform={moved_to_egg(slot)}
  >
    match one.fate {
      :waiting => {
        <circle class="track" r="17.5"/>
        <circle
          class="growth"
          r="17.5"
          pathLength="100"
          stroke-dasharray="{one.percent_grown()} 100"
        />
        <circle class="shell" r="14" fill={color_of(one.condition())}/>
        <text>"{calendar.whole_degrees(one.warmth)}°"</text>
        if needs_cover { <Snowflake slot={slot}/> }
      }
      else => <Outcome fate={one.fate}/>
    }
  </g>
}

// It stands on the inner side of its egg, clear of the warmth and of the ring of growth.
view Snowflake(slot: Slot) {
  <g class="snowflake" transform={moved_to(along(ring.bearing(slot), -32.0))}>
    <circle r="13"/>
    <Icon name={icons.snowflake} x="-11" y="-11" width="22" height="22"/>
  </g>
}

fn describe(one: Egg, needs_cover: Bool) -> Text {
  if one.fate is :hatched(_) { return "hatched" }
  if not one.is_waiting() { return "lost" }
  var words =
    "{calendar.whole_degrees(one.warmth)}°, {one.condition().name}, {one.percent_grown()}% grown"
  if one.is_frail() { words.add(", frail") }
  if one.is_cracked { words.add(", cracked") }
  if needs_cover { words.add(", needs cover") }
  words
}
