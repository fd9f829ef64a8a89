// The ring as it stood on one night, once 03:00 had struck.
import json { Json }
import ./egg { Fate, is_covered }
import ./feathers { Covers, Pose }
import ./ring { laid }

pub type Fates = List<Fate> where it.size == laid

// There's no pose if she wasn't sitting.
pub data Plan { night: Int, pose: Pose?, fates: Fates }

pub Plan is Json

pub fn Plan.covers(self) -> Covers {
  if @pose is some(pose) { pose.covers() } else { feathers.uncovered }
}

// How many of the waiting eggs were at least half covered.
pub fn Plan.covered(self) -> Int {
  claim result
    == range_list(0, laid).count(slot => @fates[slot] is :waiting and @covers()[slot] >= 50)

  covers = @covers()
  List
    .filled_by(laid, slot => @fates[slot] is :waiting and is_covered(covers[slot]))
    .count(it => it)
}

pub fn Plan.waiting(self) -> Int { @fates.count(fate => fate is :waiting) }
