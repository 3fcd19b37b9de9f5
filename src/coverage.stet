// Follows a database through its eras, and joins their periods and gaps.
part proofs/coverage

import ./blame
import ./database { Database }
import ./era { Era }
import ./gaps { Gap }
import ./history { era_of, is_era }
import ./inventory { Inventory }
import ./rewinds
import ./rules
import ./survey { Survey, are_separate, is_during }
import ./timeline { Period }

pub data Coverage { periods: List<Period>, gaps: List<Gap> }

// Finds every period that can be restored, and the gaps in `window`.
pub fn Coverage.new(of: Database, stored: Inventory, window: Period) -> Coverage {
  claim are_separate(result.periods) and gaps.are_separate(result.gaps)
  claim every moment: Moment {
    is_during(result.periods, moment) == history.is_restorable(of, stored, moment)
  }

  claim every moment: Moment {
    gaps.is_during(result.gaps, moment)
      == (window.first <= moment <= window.last and not history.is_restorable(of, stored, moment))
  }

  claim every gap in result.gaps { blame.is_explained(gap, of, stored) }

  // Each era may inherit most of the files, so only one is held at a time.
  var periods = List<Period>(), all_gaps = List<Gap>()
  for number in 0..of.rewinds.all.size + 1 {
    // The lists are right for the eras so far, and have nothing of the later ones.
    invariant are_periods_before(number, periods, of, stored)
      and are_gaps_before(number, all_gaps, of, stored, window)

    current = Era(of, number)
    found = Survey(current, stored)
    add_periods(edit periods, found, proof_only(of), proof_only(number))
    add_gaps(edit all_gaps, found, window, proof_only(of), proof_only(number))
  }

  Coverage { periods, gaps: all_gaps }
}

fn add_periods(
  edit all: List<Period>,
  found: Survey,
  of: ProofOnly<Database>,
  number: ProofOnly<Int>,
) {
  proved require is_era(found.era, of, number)
    and are_periods_before(number, all, of, found.inventory)
  claim are_periods_before(number + 1, all, of, found.inventory)

  periods = found.restorable_periods()
  proof era_comes_next(found.era, of, number, found.inventory)
  prove every period in all { is_during(all, period.last) }
  prove every period in periods { is_during(periods, period.first) }
  for done, period in periods {
    invariant every moment: Moment {
      is_during(all, moment) == (is_during(old all, moment) or is_during(periods[..done], moment))
    }

    survey.append(edit all, period)
  }
}

fn add_gaps(
  edit all: List<Gap>,
  found: Survey,
  window: Period,
  of: ProofOnly<Database>,
  number: ProofOnly<Int>,
) {
  proved require is_era(found.era, of, number)
    and are_gaps_before(number, all, of, found.inventory, window)
  claim are_gaps_before(number + 1, all, of, found.inventory, window)

  parts = gaps.explain(found, window)
  proof era_comes_next(found.era, of, number, found.inventory)
  prove every gap in all { gaps.is_during(all, gap.period.last) }
  prove every gap in parts { blame.is_explained(gap, of, found.inventory) }

  for done, gap in parts {
    invariant gaps.are_separate(all) and blame.are_explained(all, of, found.inventory)

    // The parts that are left come after all the gaps so far.
    invariant every each in all {
      every later in done..parts.size { each.period.last < parts[later].period.first }
    }

    invariant every moment: Moment {
      gaps.is_during(all, moment)
        == (gaps.is_during(old all, moment) or gaps.is_during(parts[..done], moment))
    }

    gaps.append(edit all, gap)
  }
}
