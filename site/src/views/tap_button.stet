// A button that a finger can press while others are down.
import browser
import ../rules/plane { Point, distance, point }

// In pixels. A finger that moves further than this is dragging.
const tap_slack = 20.0

// The finger that last came down on the button, where that was, and the page's zoom at the time.
data Landing { finger: Int, place: Point, zoom: F64? }

// A browser clicks only for a finger that had the screen to itself, so any other's tap is found
// here. That takes touch events, since pointer events stop once a finger has scrolled a menu.
pub view TapButton(on.press, children: view(), ...button) {
  var landing: Landing? = none
  var had_company = false

  fn listen(element: HTMLElement) {
    document.on_touchstart(event => @had_company = event.touches.size > 1)
    element.on_touchstart(event => land(event), passive: true)
    element.on_touchend(event => lift(event))
  }

  fn land(event: TouchEvent) {
    touch = event.changed_touches.first_where(it => it.target == event.target) else return
    @landing = Landing { finger: touch.identifier, place: place_of(touch), zoom: zoom() }
  }

  fn lift(event: TouchEvent) {
    landed = @landing else return
    touch = event.changed_touches.first_where(it => it.identifier == landed.finger) else return
    @landing = none

    // A finger that stays still while another zooms is half of a pinch.
    is_tap = distance(place_of(touch), landed.place) <= tap_slack and zoom() == landed.zoom
    if not (is_tap and @had_company) { return }

    // A browser that would have clicked anyway mustn't press it again.
    if event.cancelable { event.prevent_default() }
    on.press()
  }

  <button ... on.click={on.press()} on.mount={listen(element)}>children()</button>
}

fn place_of(touch: Touch) -> Point { point(touch.screen_x, touch.screen_y) }

fn zoom() -> F64? { window.visual_viewport?.scale }
