// Finds the nearest moments that can be restored, to offer when a plan is refused.
import ./database { Database }
import ./download
import ./era { Era }
import ./inventory { Inventory }
import ./plan
import ./rewinds { Rewinds }
import ./storage { Storage }
import ./survey { Survey }
import ./timeline { Period }
import ./wording

pub table Side | step: Int {
  earlier      | -1
  later        | 1
}

pub data Offers { earlier: Moment?, later: Moment? }

// Returns the nearest moment on each side of `asked` that has a plan whose every file a lookup has
// confirmed. The listing's word isn't enough, since it may still show a file that's gone.
pub fn find(
  server: Storage,
  of: Database,
  edit stored: Inventory,
  edit looked_up: Set<Text>,
  asked: Moment,
) -> Offers {
  earlier = nearest(server, of, edit stored, edit looked_up, asked, :earlier)
  later = nearest(server, of, edit stored, edit looked_up, asked, :later)
  Offers { earlier, later }
}

// Goes outward from the era of `asked`, so no era beyond the answer is worked out.
fn nearest(
  server: Storage,
  of: Database,
  edit stored: Inventory,
  edit looked_up: Set<Text>,
  asked: Moment,
  side: Side,
) -> Moment? {
  var number: Int = of.rewinds.era_at(asked)
  while 0 <= number <= of.rewinds.all.size {
    found = nearest_in_era(server, Era(of, number), edit stored, edit looked_up, asked, side)
    if found is not none { return found }
    number += side.step
  }

  none
}

fn nearest_in_era(
  server: Storage,
  of: Era,
  edit stored: Inventory,
  edit looked_up: Set<Text>,
  asked: Moment,
  side: Side,
) -> Moment? {
  var reach = 1
  loop {
    found = Survey(of, stored)
    moment = try nearest_during(found.restorable_periods(), asked, side)
    chosen = plan.smallest(found, moment) else panic("a restorable moment has a plan")
    if download.confirm_plan(server, of, chosen, moment, reach, edit stored, edit looked_up) {
      return moment
    }

    reach *= 2
  }
}

fn nearest_during(periods: [Period], asked: Moment, side: Side) -> Moment? {
  match side {
    :earlier => min((try periods.last_where(period => period.first < asked)).last, asked - 1us)
    :later => max((try periods.first_where(period => period.last > asked)).first, asked + 1us)
  }
}

pub fn Offers.describe(self, asked: Moment, rewinds: Rewinds) -> Text {
  wording.lines([
    offer_line(@earlier, asked, :earlier, rewinds),
    offer_line(@later, asked, :later, rewinds),
  ])
}

fn offer_line(offer: Moment?, asked: Moment, side: Side, rewinds: Rewinds) -> Text {
  moment = offer else return "no {side.name} moment can be restored"
  text = "nearest {side.name} moment that can be restored: {timeline.format(moment)}"
  if rewinds.era_at(moment) == rewinds.era_at(asked) { text } else { "{text}, across a rewind" }
}
