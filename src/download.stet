// Finds the smallest download for a moment, and makes sure that storage holds it.
import ./database { File, files_of }
import ./era { Era }
import ./inventory { Inventory }
import ./knowledge { Knowledge }
import ./plan { Plan }
import ./rules { has_chain, is_restorable, is_stored }
import ./storage { Storage, has_spoken_of, is_looked_up }
import ./survey { Survey }

// This many lookups take less than a second, which the listing may not.
const few_lookups = 128

// What's known has only changed for files of this era that counted as stored.
pub spec fn only_stored_changed(of: Era, was: Inventory, now: Inventory) -> Bool {
  every name: Text {
    now.sizes.get(name) == was.sizes.get(name) or any file in files_of(of.backups, of.segments) {
      file.name == name and is_stored(was, file)
    }
  }
}

pub spec fn is_confirmed(chosen: Plan, of: Era, stored: Inventory) -> Bool {
  chosen.is_within(of)
    and (every index in chosen.backups { is_looked_up(stored, of.backups[index].file.name) })
    and every index in chosen.segments { is_looked_up(stored, of.segments[index].file.name) }
}

// Returns the smallest plan whose every file a lookup has confirmed. It starts from the catalog's
// word, and a plan that loses a file is made again without it. The rest of the database's `files`
// are only asked about if that would take more than a few lookups, or there's no plan.
pub fn confirmed_plan(
  server: Storage,
  of: Era,
  files: [File],
  edit known: Knowledge,
  moment: Moment,
) -> Plan? {
  proved require known.is_as_cataloged(files) and files.all_distinct(file => file.name)
  claim if succeeds {
    (result is not none) == is_restorable(of, known.stored, moment)
  }

  claim if succeeds and result is some(chosen) { chosen.is_smallest(of, known.stored, moment) }
  claim if succeeds and result is some(chosen) { is_confirmed(chosen, of, known.stored) }
  claim if succeeds and result is none {
    every file in files { has_spoken_of(known.stored, file) }
  }

  claim known.follows(old known)

  // However many files are gone, it doesn't start again for each.
  claim plan.smallest.calls.size <= 60

  var reach = 1, has_skimmed = false
  spec var losses = 0
  loop {
    invariant 0 <= losses <= 58 and reach == 1 << losses
    invariant plan.smallest.calls.size == losses + if has_skimmed { 1 } else { 0 }
    invariant if has_skimmed {
      every file in files { has_spoken_of(known.stored, file) }
    }

    invariant every file in files {
      known.looked_up.has(file.name) or known.stored.has_size_of(file)
    }

    // No list is that long, so by then every file has been looked up, and this round is the last.
    invariant reach < 1 << 57 or has_all_stored(known.looked_up, of, known.stored)
    invariant known.follows(old known)

    spec planned_for = known.stored
    best = plan.smallest(Survey(of, known.stored), moment)
    is_quick = best is some(hoped) and known.looked_up.size + hoped.files(of).size <= few_lookups
    if not is_quick and not has_skimmed {
      known.skim_and_look_up(server, files)
      has_skimmed = true
      continue
    }

    chosen = try best
    if confirm_plan(server, of, chosen, moment, reach, edit known) {
      proof same_sizes(of, planned_for, known.stored, moment)
      return chosen
    }

    reach *= 2
    spec losses += 1
  }
}

// Says whether storage still holds all of a plan's files. Files are often deleted in batches, so if
// one is gone, those within `reach` of the moment are looked up too. A caller that reaches twice as
// far each time finds a large batch in a few rounds, and a small one in a few lookups.
pub fn confirm_plan(
  server: Storage,
  of: Era,
  chosen: Plan,
  moment: Moment,
  reach: Int,
  edit known: Knowledge,
) -> Bool {
  proved require chosen.works(of, known.stored, moment) and reach >= 0
  claim known.follows(old known)
  claim if succeeds { only_stored_changed(of, old known.stored, known.stored) }

  claim if succeeds and result {
    known.stored.has_same_sizes(old known.stored)
      and (every index in chosen.backups { known.looked_up.has(of.backups[index].file.name) })
      and every index in chosen.segments { known.looked_up.has(of.segments[index].file.name) }
  }

  // With enough reach it looks up every file, and after that no plan loses one.
  claim if succeeds and not result {
    not has_all_stored(old known.looked_up, of, old known.stored)
      and (reach < max(of.backups.size, of.segments.size)
        or has_all_stored(known.looked_up, of, known.stored))
  }

  files = chosen.files(of)
  prove every file in files { is_stored(known.stored, file) }
  prove every file in files { files_of(of.backups, of.segments).has(file) }
  prove if has_all_stored(known.looked_up, of, known.stored) {
    every file in files { known.looked_up.has(file.name) }
  }

  // The batches grow with the reach, so that scattered losses don't take a round each.
  if confirm(server, files, max(reach, storage.lookups_at_once), edit known) {
    prove every i, index in chosen.backups {
      known.looked_up.has(files[i].name) and files[i] == of.backups[index].file
    }

    prove every i, index in chosen.segments {
      known.looked_up.has(files[chosen.backups.size + i].name)
        and files[chosen.backups.size + i] == of.segments[index].file
    }

    return true
  }

  prove only_stored_changed(of, old known.stored, known.stored)
  nearby = nearest_files(of, moment, reach).filter(file => known.stored.holds(file))
  known.look_up(server, nearby)
  false
}

spec fn has_all_stored(names: Set<Text>, of: Era, stored: Inventory) -> Bool {
  every file in files_of(of.backups, of.segments) {
    if is_stored(stored, file) { names.has(file.name) }
  }
}

// Returns the `count` backups and the `count` segments that are nearest in time to the moment.
fn nearest_files(of: Era, moment: Moment, count: Int) -> List<File> {
  proved require count >= 0
  claim every file in result { files_of(of.backups, of.segments).has(file) }
  claim if count >= max(of.backups.size, of.segments.size) {
    every file in files_of(of.backups, of.segments) { result.has(file) }
  }

  backups = of.backups.sorted_by(backup => (backup.mark.time - moment).abs())
  segments = of.segments.sorted_by(segment => (segment.mark.time - moment).abs())
  backups.first_items(count).map(backup => backup.file)
    + segments.first_items(count).map(segment => segment.file)
}

// Says whether storage still holds all these files of a plan. One loss may make the rest useless,
// so it looks them up in batches that double, and stops at the first that has one. It works mostly
// from the start, which an earlier offer would need anyway. But the last files are shared with
// other plans for the moment, and a loss there shouldn't wait behind a long log.
fn confirm(server: Storage, files: [File], first_batch: Int, edit known: Knowledge) -> Bool {
  proved require first_batch > 0 and every file in files { is_stored(known.stored, file) }
  claim known.follows(old known)
  claim known.stored.differs_only_in(files, old known.stored)

  claim if succeeds and result {
    every file in files { known.looked_up.has(file.name) }
  }

  claim if succeeds and result { known.stored.has_same_sizes(old known.stored) }

  claim if succeeds and every file in files { (old known.looked_up).has(file.name) } { result }

  unconfirmed = files.filter(file => not known.looked_up.has(file.name))
  var count = first_batch
  loop {
    invariant count > 0 and known.follows(old known)
    invariant known.stored.has_same_sizes(old known.stored)

    batch = unconfirmed.first_items(count) + unconfirmed.last_items(count / 4)
    known.look_up(server, batch)
    if not batch.all(file => known.stored.holds(file)) { return false }
    if count >= unconfirmed.size { return true }
    count *= 2
  }
}

// The rules only ask an inventory for sizes, so the order in which it learned them doesn't matter.
pub proof fn same_sizes(of: Era, one: Inventory, other: Inventory, moment: Moment) {
  require one.has_same_sizes(other)
  claim if is_restorable(of, one, moment) { is_restorable(of, other, moment) }
  claim every any_plan: Plan {
    any_plan.works(of, one, moment) == any_plan.works(of, other, moment)
  }

  prove every index in 0..of.backups.size {
    has_chain(of, one, index) == has_chain(of, other, index)
  }
}
