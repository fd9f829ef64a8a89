// Turns keys, the pointer and fingers into the controls that the rules take.
//
// Several of them can ask for her tail at once, and the first of these that applies has it:
// 1. A steering key that was pressed in a leap, until it's let go. rules/steering.stet has that.
// 2. Q or E, while it's down. A press also drops the aim, so that the tail straightens afterward.
// 3. The aim, which is wherever the pointer, a finger's drag or a trim last sent the tail.
import ./rules/balance { Curl, Side, full_curl, nudged }
import ./rules/runner { Controls, Runner, Turn }
import ./rules/steering { Steering }

pub type Move = run | brake | left | right | leap | curl_left | curl_right

// Keys go by where they are, so that W, A, S and D stay together on any keyboard.
table move_for(code: Str) -> Move? {
  "ArrowUp" or "KeyW"    => :run
  "ArrowDown" or "KeyS"  => :brake
  "ArrowLeft" or "KeyA"  => :left
  "ArrowRight" or "KeyD" => :right
  "Space"                => :leap
  "KeyQ"                 => :curl_left
  "KeyE"                 => :curl_right
  else                   => none
}

table trim_for(code: Str) -> Side? {
  "KeyZ" => -1
  "KeyC" => 1
  else   => none
}

// In pixels. The slack is around the middle of the screen, and the travel is to a full curl.
const pointer_slack = 30.0
const pointer_travel = 250.0
const finger_travel = 130.0

// How far across the screen a finger came down, and where it is now.
data Drag { from: F64, to: F64 }

// Where the tail goes when no key has it, and what sent it there. Each replaces the one before, so
// the tail never goes back to an earlier aim.
type Aim = straight | pointed(Curl) | dragged(Curl) | trimmed(Curl)

fn Aim.curl(self) -> Curl {
  match self {
    :straight => 0
    :pointed(curl) | :dragged(curl) | :trimmed(curl) => curl
  }
}

// Moves are listed by what's holding them down, since two keys can hold the same one.
var held = Map<Text, Move>()

// A tap can be over before the next tick, and should still count.
var tapped = Set<Move>()

var steering = Steering()
var aim = Aim.straight

// Each finger that's on the sand, by its id.
var drags = Map<Int, Drag>()

pub fn hold(holder: Str, move: Move, mother: Runner, is_repeat: Bool = false) {
  if move is :left | :right and not is_repeat and not @held.has(holder) {
    @steering.press(holder, if move == :left { -1 } else { 1 }, mother.is_airborne())
  }

  @held[holder] = move
  @tapped.add(move)
  if move is :curl_left | :curl_right { @aim = :straight }
}

pub fn release(holder: Str) {
  _ = @held.swap_remove(holder)
  @steering.release(holder)
}

// Forgets all that's held, for a new season or for when the page can't hear it being let go.
pub fn let_go() {
  @held = Map()
  @tapped = Set()
  @steering = Steering()
  @aim = :straight
  @drags = Map()
}

pub fn press_key(event: KeyEvent, mother: Runner) {
  if event.ctrl or event.meta or event.alt { return }
  if trim_for(event.code) is some(side) { return trim(side, mother) }
  move = move_for(event.code) else return
  event.prevent_default()
  if not (event.repeat and move == :leap) {
    hold(event.code, move, mother, is_repeat: event.repeat)
  }
}

// A trim starts from the aim. It does nothing while she sits, or while a key has the tail.
fn trim(side: Side, mother: Runner) {
  is_curl_held = @held.any((_, move) => move is :curl_left | :curl_right)
  if mother.is_sitting() or @steering.side != 0 or is_curl_held { return }
  @aim = :trimmed(nudged(@aim.curl(), side))
}

// A tick has moved her. A trim ends as she leaves the mound.
pub fn note_step(before: Runner, after: Runner) {
  if @aim is :trimmed(_) and before.is_on_mound() and not after.is_on_mound() { @aim = :straight }
}

// A mouse or a pen swings the tail by how far it is from the middle of the screen.
pub fn point_tail(event: PointerEvent) {
  if event.touch { return }
  offset = event.x - event.width / 2.0
  travel = min(pointer_travel, event.width * 0.35)
  @aim = :pointed(curl_for(max(offset.abs() - pointer_slack, 0.0).copysign(offset) / travel))
}

// On its way to a menu's button, it isn't swinging the tail. A trim lasts through the pause.
pub fn point_at_menu(event: PointerEvent) {
  if not event.touch and @aim is not :trimmed(_) { @aim = :straight }
}

// A finger swings it by how far it has been dragged.
pub fn grab_tail(event: PointerEvent) {
  if event.touch { @drags[event.id] = Drag { from: event.x, to: event.x } }
}

pub fn drag_tail(event: PointerEvent) {
  if not @drags.has(event.id) { return }
  has_moved = event.x != @drags[event.id].to
  @drags[event.id].to = event.x
  follow_fingers(has_moved)
}

pub fn drop_tail(event: PointerEvent) {
  if @drags.swap_remove(event.id) is not none { follow_fingers(false) }
}

// The drags add up, so a thumb that only rests on the sand makes no difference. It takes a move
// across the screen to end a trim.
fn follow_fingers(has_moved: Bool) {
  if @aim is :trimmed(_) and not has_moved { return }
  @aim = :dragged(curl_for(@drags.values().sum(drag => drag.to - drag.from) / finger_travel))
}

fn curl_for(share: F64) -> Curl {
  (share * F64(full_curl)).round().to_int_clamped(-full_curl, full_curl)
}

// The controls for the next tick. A leap takes a fresh press each time.
pub fn take_controls(mother: Runner) -> Controls {
  is_curling = is_down(:curl_left) or is_down(:curl_right)
  controls = Controls {
    run: is_down(:run),
    brake: is_down(:brake),
    leap: @tapped.has(:leap),
    turn: axis(:left, :right),
    curl: if is_curling { axis(:curl_left, :curl_right) * full_curl } else { @aim.curl() },
  }

  if @tapped.size > 0 { @tapped = Set() }
  @steering.steer(controls, mother.is_airborne())
}

fn is_down(move: Move) -> Bool { @tapped.has(move) or @held.any((_, other) => other == move) }

fn axis(backward: Move, forward: Move) -> Turn {
  (if is_down(forward) { 1 } else { 0 }) - (if is_down(backward) { 1 } else { 0 })
}
