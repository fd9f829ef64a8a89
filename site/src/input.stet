// Turns keys, the pointer and fingers into the controls that the rules take.
import ./rules/balance { Curl, Side, full_curl, nudged }
import ./rules/runner { Controls, Runner, Turn }
import ./rules/steering { Steering }

pub type Move = run | brake | left | right | leap | curl_left | curl_right

// Keys go by where they are, so that W, A, S and D stay together on any keyboard.
table move_for(code: Str) -> Move? {
  "ArrowUp" or "KeyW"    => :run
  "ArrowDown" or "KeyS"  => :brake
  "ArrowLeft" or "KeyA"  => :left
  "ArrowRight" or "KeyD" => :right
  "Space"                => :leap
  "KeyQ"                 => :curl_left
  "KeyE"                 => :curl_right
  else                   => none
}

table nudge_for(code: Str) -> Side? {
  "KeyZ" => -1
  "KeyC" => 1
  else   => none
}

// In pixels. The slack is around the middle of the screen, and the travel is to a full curl.
const pointer_slack = 30.0
const pointer_travel = 250.0
const finger_travel = 130.0

// How far across the screen a finger came down, and where it is now.
data Drag { from: F64, to: F64 }

// Moves are listed by what's holding them down, since two keys can hold the same one.
var held = Map<Text, Move>()

// A tap can be over before the next tick, and should still count.
var tapped = Set<Move>()

var steering = Steering()

var pointer_curl: Curl = 0

// Where Z and C have sent the tail, until something else takes it over.
var trim: Curl? = none

// Each finger that's on the sand, by its id.
var drags = Map<Int, Drag>()

pub fn hold(holder: Str, move: Move, mother: Runner, is_repeat: Bool = false) {
  if move is :left | :right and not is_repeat and not @held.has(holder) {
    @steering.press(holder, if move == :left { -1 } else { 1 }, mother.is_airborne())
  }

  @held[holder] = move
  @tapped.add(move)
  if move is :curl_left | :curl_right { (@pointer_curl, @trim) = (0, none) }
}

pub fn release(holder: Str) {
  _ = @held.swap_remove(holder)
  @steering.release(holder)
}

// Forgets all that's held, for a new season or for when the page can't hear it being let go.
pub fn let_go() {
  @held = Map()
  @tapped = Set()
  @steering = Steering()
  @pointer_curl = 0
  @trim = none
  @drags = Map()
}

pub fn press_key(event: KeyEvent, mother: Runner) {
  if event.ctrl or event.meta or event.alt { return }
  if nudge_for(event.code) is some(side) and not mother.is_sitting() { return nudge(side) }
  move = move_for(event.code) else return
  event.prevent_default()
  if not (event.repeat and move == :leap) {
    hold(event.code, move, mother, is_repeat: event.repeat)
  }
}

// Q, E and a key that steered her in a leap have the tail for as long as they're held.
fn nudge(side: Side) {
  if @steering.side != 0 or @held.any((_, move) => move is :curl_left | :curl_right) { return }
  @trim = nudged(@trim else @pointer_curl, side)
}

// The tail straightens, rather than going back to where the pointer had it before the trim.
pub fn end_trim() {
  if @trim is not none { (@pointer_curl, @trim) = (0, none) }
}

// A mouse or a pen swings the tail by how far it is from the middle of the screen.
pub fn point_tail(event: PointerEvent) {
  if event.touch { return }
  offset = event.x - event.width / 2.0
  travel = min(pointer_travel, event.width * 0.35)
  @pointer_curl = curl_for(max(offset.abs() - pointer_slack, 0.0).copysign(offset) / travel)
  @trim = none
}

// On its way to a menu's button, it isn't swinging the tail.
pub fn point_at_menu(event: PointerEvent) {
  if not event.touch { @pointer_curl = 0 }
}

// A finger swings it by how far it has been dragged.
pub fn grab_tail(event: PointerEvent) {
  if event.touch { @drags[event.id] = Drag { from: event.x, to: event.x } }
}

pub fn drag_tail(event: PointerEvent) {
  if not @drags.has(event.id) { return }
  if event.x != @drags[event.id].to { @trim = none }
  @drags[event.id].to = event.x
  follow_fingers()
}

pub fn drop_tail(event: PointerEvent) {
  if @drags.swap_remove(event.id) is not none { follow_fingers() }
}

// The drags add up, so a thumb that only rests on the sand makes no difference.
fn follow_fingers() {
  @pointer_curl = curl_for(@drags.values().sum(drag => drag.to - drag.from) / finger_travel)
}

fn curl_for(share: F64) -> Curl {
  (share * F64(full_curl)).round().to_int_clamped(-full_curl, full_curl)
}

// The controls for the next tick. A leap takes a fresh press each time.
pub fn take_controls(mother: Runner) -> Controls {
  is_curling = is_down(:curl_left) or is_down(:curl_right)
  controls = Controls {
    run: is_down(:run),
    brake: is_down(:brake),
    leap: @tapped.has(:leap),
    turn: axis(:left, :right),
    curl: if is_curling {
      axis(:curl_left, :curl_right) * full_curl
    } else {
      @trim else @pointer_curl
    },
  }

  if @tapped.size > 0 { @tapped = Set() }
  @steering.steer(controls, mother.is_airborne())
}

fn is_down(move: Move) -> Bool { @tapped.has(move) or @held.any((_, other) => other == move) }

fn axis(backward: Move, forward: Move) -> Turn {
  (if is_down(forward) { 1 } else { 0 }) - (if is_down(backward) { 1 } else { 0 })
}
