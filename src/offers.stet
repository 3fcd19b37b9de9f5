// Finds the nearest moments that can be restored, to offer when a plan is refused.
part proofs/offers

import ./database { Database, files_of }
import ./era { Era }
import ./history { era_of, is_era, is_restorable }
import ./inventory { Inventory }
import ./knowledge { Knowledge }
import ./plan
import ./rewinds
import ./rules { is_stored }
import ./search { Search, only_stored_changed, same_sizes }
import ./storage { Storage }
import ./survey { Survey }
import ./timeline { Period }

pub table Side | step: Int {
  earlier      | -1
  later        | 1
}

pub data Offers { earlier: Moment?, later: Moment? }

// `moment` is on that side of `of`.
pub spec fn is_on(side: Side, of: Moment, moment: Moment) -> Bool {
  if side is :earlier { moment < of } else { moment > of }
}

// The offer is the nearest restorable moment on that side of `asked`, or none if there isn't one.
pub spec fn is_nearest(
  offer: Moment?,
  side: Side,
  asked: Moment,
  of: Database,
  stored: Inventory,
) -> Bool {
  (if offer is some(offered) {
    is_on(side, asked, offered) and is_restorable(of, stored, offered)
  })
    and every moment: Moment {
      if is_on(side, asked, moment) and is_restorable(of, stored, moment) {
        offer is some(offered) and not is_on(side, moment, offered)
      }
    }
}

pub spec fn agree_on(names: Set<Text>, one: Inventory, other: Inventory) -> Bool {
  every name in names { one.sizes.get(name) == other.sizes.get(name) }
}

// An offered moment is restorable whatever has become of the files that weren't looked up.
pub spec fn rests_on_lookups(offer: Moment?, of: Database, known: Knowledge) -> Bool {
  every real: Inventory {
    if offer is some(offered) and agree_on(known.looked_up, known.stored, real) {
      is_restorable(of, real, offered)
    }
  }
}

pub spec fn Offers.are_right(self, asked: Moment, of: Database, known: Knowledge) -> Bool {
  opaque

  is_nearest(@earlier, :earlier, asked, of, known.stored)
    and is_nearest(@later, :later, asked, of, known.stored)
    and rests_on_lookups(@earlier, of, known)
    and rests_on_lookups(@later, of, known)
}

// Returns the nearest moment on each side of `asked` that has a plan whose every file a lookup has
// confirmed. The listing's word isn't enough, since it may still show a file that's gone.
pub fn find(server: Storage, of: Database, edit known: Knowledge, asked: Moment) -> Offers {
  proved require of.has_distinct_names()
  claim if succeeds { result.are_right(asked, of, known) }
  claim if succeeds { known.follows(old known) }

  // A refusal still stands.
  claim if succeeds and is_restorable(of, known.stored, asked) {
    is_restorable(of, old known.stored, asked)
  }

  earlier = nearest(server, of, edit known, asked, :earlier)
  spec midway = known.stored
  spec had = known.looked_up
  later = nearest(server, of, edit known, asked, :later)

  // The second search can't spoil the first's answer, whose files aren't looked up again.
  proof no_moment_is_gained(of, midway, known.stored)
  proof no_moment_is_gained(of, old known.stored, known.stored)
  prove agree_on(had, midway, known.stored)

  Offers { earlier, later }
}

// Goes outward from the era of `asked`, so no era beyond the answer is worked out.
fn nearest(
  server: Storage,
  of: Database,
  edit known: Knowledge,
  asked: Moment,
  side: Side,
) -> Moment? {
  proved require of.has_distinct_names()
  claim if succeeds {
    is_nearest(result, side, asked, of, known.stored) and rests_on_lookups(result, of, known)
  }

  claim if succeeds {
    known.follows(old known) and has_no_more(known.stored, old known.stored, of)
  }

  proof rewinds.eras_are_in_order(of.rewinds)
  var number: Int = of.rewinds.era_at(asked)
  while 0 <= number <= of.rewinds.all.size {
    invariant known.follows(old known)
    invariant has_no_more(known.stored, old known.stored, of)

    // The eras that it has passed have nothing to offer.
    invariant every moment: Moment {
      if is_on(side, asked, moment) and is_restorable(of, known.stored, moment) {
        if side is :earlier {
          era_of(of.rewinds.all, moment) <= number
        } else {
          era_of(of.rewinds.all, moment) >= number
        }
      }
    }

    spec was = known.stored
    current = Era(of, number)
    found = nearest_in_era(server, current, edit known, asked, side)
    proof no_file_is_gained(of, current, number, was, known.stored)
    proof no_moment_is_gained(of, was, known.stored)
    proof era_speaks_for_all(current, of, number)
    if found is not none { return found }
    number += side.step
  }

  none
}

fn nearest_in_era(
  server: Storage,
  of: Era,
  edit known: Knowledge,
  asked: Moment,
  side: Side,
) -> Moment? {
  claim if succeeds and result is some(offered) {
    of.has(offered)
      and is_on(side, asked, offered)
      and rules.is_restorable(of, known.stored, offered)
      and every real: Inventory {
        if agree_on(known.looked_up, known.stored, real) { rules.is_restorable(of, real, offered) }
      }
  }

  claim every moment: Moment {
    if succeeds
        and of.has(moment)
        and is_on(side, asked, moment)
        and rules.is_restorable(of, known.stored, moment) {
      result is some(offered) and not is_on(side, moment, offered)
    }
  }

  claim if succeeds {
    known.follows(old known) and only_stored_changed(of, old known.stored, known.stored)
  }

  var search = Search()
  loop {
    spec planned_for = known.stored
    found = Survey(of, known.stored)
    moment = try nearest_during(found.restorable_periods(), asked, side)
    chosen = plan.smallest(found, moment) else panic("a restorable moment has a plan")
    if search.confirm(server, of, chosen, moment, edit known) {
      prove every other: Moment {
        if rules.is_restorable(of, known.stored, other) {
          rules.is_restorable(of, planned_for, other)
        }
      } by {
        same_sizes(of, known.stored, planned_for, other)
      }

      prove every real: Inventory {
        if agree_on(known.looked_up, known.stored, real) { rules.is_restorable(of, real, moment) }
      } by {
        plan.plan_is_enough(chosen, of, real, moment)
      }

      prove agree_on(known.looked_up, known.stored, known.stored)
      return moment
    }
  }
}

fn nearest_during(periods: [Period], asked: Moment, side: Side) -> Moment? {
  proved require survey.are_separate(periods)
  claim if result is some(found) {
    is_on(side, asked, found) and survey.is_during(periods, found)
  }

  claim every moment: Moment {
    if is_on(side, asked, moment) and survey.is_during(periods, moment) {
      result is some(found) and not is_on(side, moment, found)
    }
  }

  match side {
    :earlier => min((try periods.last_where(period => period.first < asked)).last, asked - 1us)
    :later => max((try periods.first_where(period => period.last > asked)).first, asked + 1us)
  }
}
