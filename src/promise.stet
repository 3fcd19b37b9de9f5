// The service's promise: a customer can return to any moment in the past week.
import ./blame
import ./coverage { Coverage }
import ./database { Database, marks_of }
import ./gaps
import ./history { is_restorable }
import ./inventory { Inventory }
import ./survey { are_separate, is_during }
import ./timeline { Period }

const week: Duration = 168h

// How long a change may take to reach storage.
pub type ArchiveDelay = Duration where 0s <= it < week, "must be at least 0s, and under a week"

pub fn promised_week(as_of: Moment, delay: ArchiveDelay) -> Period {
  claim result.first == as_of - 168h and result.last == as_of - delay

  Period { first: as_of - week, last: as_of - delay }
}

// A database is owed nothing from before it was created.
pub spec fn is_owed(of: Database, promised: Period, moment: Moment) -> Bool {
  promised.first <= moment <= promised.last
    and not (of.created is some(created) and moment < created)
}

pub spec fn is_kept(of: Database, stored: Inventory, promised: Period) -> Bool {
  every moment: Moment {
    if is_owed(of, promised, moment) { is_restorable(of, stored, moment) }
  }
}

// Returns the periods that can be restored, and the gaps that break the promise.
pub fn assess(of: Database, stored: Inventory, promised: Period) -> Coverage {
  claim result.gaps.is_empty() == is_kept(of, stored, promised)
  claim are_separate(result.periods) and gaps.are_separate(result.gaps)
  claim every moment: Moment {
    is_during(result.periods, moment) == is_restorable(of, stored, moment)
  }

  claim every moment: Moment {
    gaps.is_during(result.gaps, moment)
      == (is_owed(of, promised, moment) and not is_restorable(of, stored, moment))
  }

  claim every gap in result.gaps { blame.is_explained(gap, of, stored) }

  first = max(promised.first, of.created else promised.first)
  found = Coverage(of, stored, Period { first, last: promised.last })
  prove if found.gaps.first() is some(gap) {
    is_owed(of, promised, gap.period.first) and not is_restorable(of, stored, gap.period.first)
  }

  found
}

// A `created` date that shortens the promise, though the database has an older file. A clone really
// can have one, so the date is still believed.
pub data DoubtfulDate { created: Moment, oldest_file: Moment }

pub spec fn is_doubtful(date: DoubtfulDate, of: Database, promised: Period) -> Bool {
  of.created == date.created
    and date.created > promised.first
    and date.created > date.oldest_file
    and (any mark in marks_of(of.backups, of.segments) { mark.time == date.oldest_file })
    and every mark in marks_of(of.backups, of.segments) { mark.time >= date.oldest_file }
}

pub fn doubtful_date(of: Database, promised: Period) -> DoubtfulDate? {
  claim every date: DoubtfulDate { (result == date) == is_doubtful(date, of, promised) }

  // Unless it's doubted, the date takes no moment off the week that's as late as one of the files.
  claim every moment: Moment {
    every mark in marks_of(of.backups, of.segments) {
      if result is none and max(promised.first, mark.time) <= moment <= promised.last {
        is_owed(of, promised, moment)
      }
    }
  }

  created = try of.created
  oldest_file = (try of.marks().min_by(mark => mark.time)).time
  if created <= max(promised.first, oldest_file) { return none }
  DoubtfulDate { created, oldest_file }
}
