// What rewinds mean. Like the rules in rules.stet, these are never run, and call none of the code
// that they judge.
import ./rewinds { Rewind }
import ./timeline { Mark }

// Eras are numbered from 0. A rewind's own time falls in the era that it ends.
pub spec fn era_of(rewinds: [Rewind], moment: Moment) -> Int {
  rewinds.count(rewind => rewind.time < moment)
}

// The log never goes backward within an era. A rewind's position counts both at its `to` and at the
// start of the era that it begins.
pub spec fn goes_forward(files: [Mark], rewinds: [Rewind]) -> Bool {
  marks = files + rewinds.map(rewind => Mark { time: rewind.to, position: rewind.position })
  every later in marks {
    (every earlier in marks {
      if earlier.time < later.time
          and era_of(rewinds, earlier.time) == era_of(rewinds, later.time) {
        earlier.position <= later.position
      }
    })
      and every rewind in rewinds {
        if era_of(rewinds, rewind.time) + 1 == era_of(rewinds, later.time) {
          rewind.position <= later.position
        }
      }
  }
}

// An era may use what the era `origin` wrote, as far as `position`. That's all of its own, and of
// all that the era which has its rewind's `to` may use, what goes no further than the rewind.
pub spec fn may_use(rewinds: [Rewind], era: Int, origin: Int, position: Int) -> Bool {
  decreases era

  if origin == era { return true }
  if not 1 <= era <= rewinds.size { return false }

  rewind = rewinds[era - 1]
  earlier = era_of(rewinds, rewind.to)
  0 <= earlier < era and position <= rewind.position and may_use(rewinds, earlier, origin, position)
}
