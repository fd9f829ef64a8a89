// What one egg went through while it waited, for the hatching record.
import json { Json }
import ./calendar { Warmth, hour }
import ./egg { Cover }

pub type Diary {
  pub readonly minutes: Int,
  pub readonly cover_total: Int,
  pub readonly coldest: Warmth,
  pub readonly hourly_warmth: List<Warmth>,
}

pub Diary is Json

pub fn Diary.new(warmth: Warmth) -> Diary {
  Diary { minutes: 0, cover_total: 0, coldest: warmth, hourly_warmth: [warmth] }
}

pub fn Diary.note_minute(edit self, warmth: Warmth, cover: Cover) {
  @minutes += 1
  @cover_total += cover
  @coldest = min(@coldest, warmth)
  if @minutes % hour == 0 { @hourly_warmth.push(warmth) }
}

// The time that she was away counts as no cover.
pub fn Diary.average_cover(self) -> Int {
  if @minutes == 0 { 0 } else { (@cover_total + @minutes / 2) / @minutes }
}

test "a diary averages the cover, and keeps the low point and each hour's warmth" {
  var diary = Diary(30_000)
  expect diary.average_cover() == 0
  for _ in 0..90 { diary.note_minute(20_000, 0) }
  for _ in 0..45 { diary.note_minute(35_000, 80) }
  expect diary.average_cover() == 27 and diary.coldest == 20_000
  expect diary.hourly_warmth == [30_000, 20_000, 35_000]
}
