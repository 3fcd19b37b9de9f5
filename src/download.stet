// Finds the smallest download for a moment, and makes sure that storage holds it.
import ./database { File }
import ./era { Era }
import ./inventory { Inventory }
import ./knowledge { Knowledge }
import ./plan { Plan }
import ./rules { is_restorable }
import ./search { Search, is_settled, same_sizes }
import ./storage { Storage, has_spoken_of, is_looked_up }
import ./survey { Survey }

// This many lookups take less than a second, which the listing may not.
const few_lookups = 128

pub spec fn is_plan_looked_up(chosen: Plan, of: Era, stored: Inventory) -> Bool {
  chosen.is_within(of)
    and (every index in chosen.backups { is_looked_up(stored, of.backups[index].file.name) })
    and every index in chosen.segments { is_looked_up(stored, of.segments[index].file.name) }
}

// Returns the smallest plan whose every file a lookup has confirmed. It starts from the catalog's
// word, and a plan that loses a file is made again without it. The rest of the database's `files`
// are only asked about if that would take more than a few lookups, or there's no plan.
pub fn find(
  server: Storage,
  of: Era,
  files: [File],
  edit known: Knowledge,
  moment: Moment,
) -> Plan? {
  proved require known.is_as_cataloged(files) and files.all_distinct(file => file.name)
  claim if succeeds {
    (result is not none) == is_restorable(of, known.stored, moment)
  }

  claim if succeeds and result is some(chosen) { chosen.is_smallest(of, known.stored, moment) }
  claim if succeeds and result is some(chosen) { is_plan_looked_up(chosen, of, known.stored) }
  claim if succeeds and result is none {
    every file in files { has_spoken_of(known.stored, file) }
  }

  claim known.follows(old known)

  // However many files are gone, it doesn't start again for each.
  claim plan.smallest.calls.size <= 60

  var search = Search(), has_skimmed = false
  loop {
    invariant search.losses <= 58
    invariant plan.smallest.calls.size == search.losses + if has_skimmed { 1 } else { 0 }
    invariant if has_skimmed {
      every file in files { has_spoken_of(known.stored, file) }
    }

    invariant every file in files {
      known.looked_up.has(file.name) or known.stored.has_size_of(file)
    }

    // By then every file has been looked up, so no more plans are lost.
    invariant search.losses < 57 or is_settled(of, known)
    invariant known.follows(old known)

    spec planned_for = known.stored
    best = plan.smallest(Survey(of, known.stored), moment)
    is_quick = best is some(hoped) and known.looked_up.size + hoped.files(of).size <= few_lookups
    if not is_quick and not has_skimmed {
      known.skim_and_look_up(server, files)
      has_skimmed = true
      continue
    }

    chosen = try best
    if search.confirm(server, of, chosen, moment, edit known) {
      proof same_sizes(of, planned_for, known.stored, moment)
      return chosen
    }

    // No list is that long.
    prove search.losses < 57 or 1 << (search.losses - 1) >= max(of.backups.size, of.segments.size)
  }
}
