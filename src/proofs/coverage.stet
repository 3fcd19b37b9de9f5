// Why joining each era's periods and gaps gives those of the whole database.
part of coverage

spec fn are_periods_before(
  number: Int,
  periods: [Period],
  of: Database,
  stored: Inventory,
) -> Bool {
  are_separate(periods) and every moment: Moment {
    is_during(periods, moment)
      == (era_of(of.rewinds.all, moment) < number and history.is_restorable(of, stored, moment))
  }
}

spec fn are_gaps_before(
  number: Int,
  all: [Gap],
  of: Database,
  stored: Inventory,
  window: Period,
) -> Bool {
  gaps.are_separate(all) and blame.are_explained(all, of, stored) and every moment: Moment {
    gaps.is_during(all, moment)
      == (era_of(of.rewinds.all, moment) < number
        and window.first <= moment <= window.last
        and not history.is_restorable(of, stored, moment))
  }
}

proof fn era_comes_next(current: Era, of: Database, number: Int, stored: Inventory) {
  require is_era(current, of, number)
  claim every moment: Moment {
    current.has(moment) == (era_of(of.rewinds.all, moment) == number)
  }

  claim every earlier: Moment {
    every moment: Moment {
      if era_of(of.rewinds.all, earlier) < number and current.has(moment) { earlier < moment }
    }
  }

  claim every moment: Moment {
    if current.has(moment) {
      rules.is_restorable(current, stored, moment) == history.is_restorable(of, stored, moment)
    }
  } by {
    era.speaks_for(current, of, stored, moment)
  }
}
