// The record's plan of the ring at 03:00 on one night.
import ../rules/egg { Cover, Fate, is_covered }
import ../rules/night { Plan }
import ../rules/ring { laid }
import ./ring_plan { Outcome, RingPlan, moved_to_egg }

pub view NightPlan(plan: Plan) {
  live covers = plan.covers()
  live states = List.filled_by(laid, slot => state_in(plan.fates[slot], @covers[slot]))
  live label = List.filled_by(laid, slot => "{ring.names[slot]} {@states[slot]}").join(", ")

  <RingPlan pose={plan.pose} is_sitting={true} role="img" aria-label={@label}>
    for slot in 0..laid {
      <g transform={moved_to_egg(slot)}>
        if plan.fates[slot] is :waiting {
          <circle class="waiting" class.covered={is_covered(@covers[slot])} r="13"/>
        } else {
          <Outcome fate={plan.fates[slot]}/>
        }
      </g>
    }
  </RingPlan>
}

fn state_in(fate: Fate, cover: Cover) -> Text {
  match fate {
    :waiting => "{cover}% covered"
    :hatched(_) => "hatched"
    :lost(_, _) => "lost"
  }
}
