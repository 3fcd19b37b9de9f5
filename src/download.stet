// Answers a request for one moment: what to download, or why nothing will do.
import ./database { Database }
import ./gaps
import ./inventory { Inventory }
import ./plan { Plan }
import ./storage { Storage }
import ./survey { Survey }
import ./timeline { Period }
import ./wording { line }

// Returns the smallest plan whose every file a lookup has confirmed. A listing that lags may still
// show a file that's gone, so a plan that loses one is made again without it.
pub fn confirmed_plan(
  server: Storage,
  of: Database,
  edit stored: Inventory,
  moment: Moment,
) -> Plan? {
  var looked_up = Set<Text>()
  loop {
    chosen = try plan.smallest(Survey(of, stored), moment)
    files = chosen.files(of)
    server.recheck(edit stored, files.filter(file => looked_up.add(file.name)))
    if files.all(file => stored.holds(file)) { return chosen }
  }
}

pub fn describe(title: Str, of: Database, moment: Moment, chosen: Plan) -> Text {
  files = chosen.files(of)
  count = files.size.with_noun("file", "files")
  total = files.sum(file => file.size).with_noun("byte", "bytes")

  var text = line("{title} can be restored to {timeline.format(moment)} from {count}, {total}")
  for index, file in files {
    kind = if index == 0 {
      "full"
    } else if index < chosen.backups.size {
      "incremental"
    } else {
      "log"
    }

    text += line("  {kind} {file.size} {file.name}")
  }

  text
}

pub fn explain_refusal(title: Str, found: Survey, moment: Moment) -> Text {
  [gap] = gaps.explain(found, Period { first: moment, last: moment })
    else panic("a moment that has no plan is in a gap")
  line("{title} can't be restored to {timeline.format(moment)}")
    + wording.causes(gap, found.inventory, indent: "  ")
}
