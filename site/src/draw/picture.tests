import ../rules/plane { point }
import ../testing/seasons { play_until }

test "a season that's carried on opens with the camera on her, and the chicks that have hatched" {
  set_time_limit(120s)
  game = play_until(now => now.clutch.tally().hatched > 0 and now.mother.place.length() > 500.0)
  picture = Picture(game)
  expect picture.camera.frame(Stage.bare(point(400.0, 400.0))).shows(game.mother.place, -50.0)
  expect picture.chicks.size == game.clutch.tally().hatched
  expect picture.chicks.all(chick => game.clutch.eggs[chick.slot].fate is :hatched(_))
}
