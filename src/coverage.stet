// Follows a database through its eras, and joins their periods and gaps.
import ./blame
import ./database { Database }
import ./era { Era }
import ./gaps { Gap }
import ./history
import ./inventory { Inventory }
import ./survey { Survey, are_separate, is_during }
import ./timeline { Period }

pub data Coverage { periods: List<Period> = [], gaps: List<Gap> = [] }

// Finds every period that can be restored, and the gaps in `window`.
pub fn Coverage.new(of: Database, stored: Inventory, window: Period) -> Coverage {
  claim are_separate(result.periods) and are_separate(result.gaps.map(gap => gap.period))
  claim every moment: Moment {
    is_during(result.periods, moment) == history.is_restorable(of, stored, moment)
  }

  claim every moment: Moment {
    (any gap in result.gaps { gap.period.first <= moment <= gap.period.last })
      == (window.first <= moment <= window.last and not history.is_restorable(of, stored, moment))
  }

  claim every gap in result.gaps { blame.is_explained(gap, of, stored) }

  // Each era may inherit most of the files, so only one is held at a time.
  var coverage = Coverage {}
  for number in 0..of.rewinds.all.size + 1 {
    era = Era(of, number)
    found = Survey(era, stored)
    for period in found.restorable_periods() { survey.append(edit coverage.periods, period) }
    for gap in take gaps.explain(found, window) { gaps.append(edit coverage.gaps, gap) }
  }

  coverage
}
