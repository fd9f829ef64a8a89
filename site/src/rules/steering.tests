import ./balance { Curl }
import ./plane { point }
import ./runner { Going, Runner, leap_ticks, sprint_speed }

// Her, and the hands on the keys. `curl` is where the pointer sends her tail.
type Player { mother: Runner, steering: Steering, down: Map<Text, Side>, curl: Curl }

// She's sprinting due north in the open.
fn Player.new() -> Player {
  var mother = Runner(point(0.0, 9000.0), 0)
  while mother.speed < sprint_speed { mother.tick(Controls { run: true }, Going {}) }
  Player { mother, steering: Steering(), down: Map(), curl: 0 }
}

fn Player.press(edit self, key: Str) {
  side: Side = if key is "left" | "a" { -1 } else { 1 }
  @down[key] = side
  @steering.press(key, side, @mother.is_airborne())
}

fn Player.release(edit self, key: Str) {
  _ = @down.swap_remove(key)
  @steering.release(key)
}

fn Player.tick(edit self, leap: Bool = false) {
  turn = Set.of(@down.values()).keys().sum()
  asked = Controls { run: true, leap, turn, curl: @curl }
  @mother.tick(@steering.steer(asked, @mother.is_airborne()), Going {})
}

fn Player.wait(edit self, ticks: Int) {
  for _ in 0..ticks { @tick() }
}

fn Player.land(edit self) {
  while @mother.is_airborne() { @tick() }
}

// She took off a tenth of a second ago.
fn leaping() -> Player {
  var player = Player()
  player.tick(leap: true)
  player.wait(6)
  player
}

test "from a straight run, a key turns her over 30° its own way within a quarter of a second" {
  (key, heading) = each(("right", 34.44), ("left", -34.44))
  var player = leaping()
  player.press(key)
  player.wait(15)
  expect player.mother.is_airborne() and player.mother.heading() == heading
  expect player.mother.balance.spin == 0
}

test "whenever in a leap the key goes down, she lands as she would have, and never swings back" {
  var player = Player()
  player.tick(leap: true)
  player.wait(each(0..leap_ticks))
  var straight = copy player
  player.press("right")
  for _ in 0..leap_ticks + 30 {
    (before, was_airborne) = (player.mother.heading(), straight.mother.is_airborne())
    player.tick()
    straight.tick()
    expect player.mother.heading() >= before and player.mother.heading() > 0.0
    expect player.mother.stance == straight.mother.stance
    expect not was_airborne or player.mother.place == straight.mother.place
  }

  expect player.mother.balance.curl == full_curl
}

test "letting go gives the tail back to the pointer, and earns her no turn" {
  var player = leaping()
  player.curl = -450
  player.press("right")
  player.land()
  expect player.mother.heading() > 35.0
  player.release("right")
  player.wait(40)
  expect player.mother.heading() == -18.0
}

test "both keys cancel, however far apart they go down, until one is let go" {
  var player = leaping()
  player.press("right")
  player.wait(each(0, 1, 5))
  player.press("left")
  var one_handed = copy player
  player.land()
  expect player.mother.heading() == 0.0
  one_handed.release("right")
  one_handed.land()
  expect one_handed.mother.heading() < -35.0
}

test "a key from before the leap never takes the tail, but does cancel the other" {
  var player = Player()
  player.press("left")
  player.tick(leap: true)
  player.wait(5)
  player.press("right")
  player.wait(5)
  expect player.mother.balance.curl == 0
  player.release("left")
  player.wait(5)
  expect player.mother.balance.curl == 375
}

test "it's the key that was pressed in the leap that has the tail, and not its twin" {
  var player = Player()
  player.press("right")
  player.tick(leap: true)
  player.press("d")
  player.wait(5)
  expect player.steering.side == 1
  player.release("d")
  player.tick()
  expect player.steering.side == 0
}

test "the key keeps the tail through another leap, and against a key that's pressed on the ground" {
  var player = leaping()
  player.press("right")
  player.land()
  player.press("left")
  player.wait(20)
  player.tick(leap: true)
  player.land()
  expect player.mother.heading() == 36.0
}

test "a key that didn't have the tail as she landed doesn't get it later" {
  var player = leaping()
  player.press("right")
  player.press("left")
  player.land()
  player.release("left")
  player.tick(leap: true)
  player.land()
  expect player.mother.balance.curl == 0
}

test "a key that's pressed again on the ground only steers her feet" {
  var player = leaping()
  player.press("right")
  player.land()
  player.release("right")
  player.press("right")
  player.wait(40)
  expect player.mother.balance.curl == 0 and player.mother.balance.spin > 0
}

test "a tap between two ticks counts for one" {
  var steering = Steering()
  steering.press("left", -1, true)
  steering.release("left")
  expect steering.steer(Controls { turn: -1 }, true).curl == -full_curl
  expect steering.steer(Controls {}, true).curl == 0
}
