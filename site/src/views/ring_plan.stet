// A small plan of the nest. The dial and the record's nights each draw their own eggs on one.
import ../rules/egg { Fate }
import ../rules/feathers { Fan, Pose }
import ../rules/plane { Point, along }
import ../rules/ring { Slot }

const scale = 2.0

// She's left out if there's no pose.
pub view RingPlan(pose: Pose?, is_sitting: Bool, children: view(), ...svg) {
  <svg ... viewBox="-128 -128 256 256">
    if pose is some(seen) { <Mother pose={seen} is_sitting={is_sitting}/> }
    children()
  </svg>
}

view Mother(pose: Pose, is_sitting: Bool) {
  <g class="feathers" class.sitting={is_sitting} transform="scale({scale})">
    for i, fan in pose.fans() key i { <path d={outline(fan)}/> }
  </g>
  <path class="beak" d="M0 -34 L8 -12 L-8 -12 Z" transform="rotate({pose.heading.to_fixed(0)})"/>
}

// An egg that's no longer waiting.
pub view Outcome(fate: Fate) {
  if fate is :hatched(_) {
    <circle class="hatched" r="15"/>
    <path class="mark" d="M-7 0 L-2 6 L7 -6"/>
  } else {
    <circle class="lost" r="15"/>
    <path class="mark" d="M-5 -5 L5 5 M5 -5 L-5 5"/>
  }
}

pub fn moved_to_egg(slot: Slot) -> Text { moved_to(ring.place(slot) * scale) }

pub fn moved_to(place: Point) -> Text { "translate({place.x.to_fixed(1)} {place.y.to_fixed(1)})" }

fn outline(fan: Fan) -> Text {
  corners = [0.0, -1.0, 1.0].map(side => {
    at = fan.pivot + along(fan.bearing + side * fan.half_angle, side.abs() * fan.reach)
    "{at.x.to_fixed(0)} {at.y.to_fixed(0)}"
  })

  "M{corners[0]} L{corners[1]} A{fan.reach} {fan.reach} 0 0 1 {corners[2]} Z"
}
