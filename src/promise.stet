// The service's promise: a customer can return to any moment in the past week.
import ./gaps { Gap }
import ./survey { Survey }
import ./timeline { Period }

const week: Duration = 168h

// How long a change may take to reach storage.
pub type ArchiveDelay = Duration where 0s <= it < week, "must be at least 0s, and under a week"

pub fn promised_week(as_of: Moment, delay: ArchiveDelay) -> Period {
  Period { first: as_of - week, last: as_of - delay }
}

// Returns the gaps that break the promise. A database is owed nothing from before it was created.
pub fn breaches(found: Survey, promised: Period) -> List<Gap> {
  first = max(promised.first, found.database.created else promised.first)
  gaps.explain(found, Period { first, last: promised.last })
}
