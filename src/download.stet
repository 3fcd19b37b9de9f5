// Finds the smallest download for a moment, and makes sure that storage holds it.
import ./database { File, files_of }
import ./era { Era }
import ./inventory { Inventory }
import ./plan { Plan }
import ./rules { has_chain, is_restorable, is_stored }
import ./storage { Storage, has_spoken_of, is_looked_up }
import ./survey { Survey }

// This many lookups take less than a second, which the listing may not.
const few_lookups = 128

// What's known of a name has only changed if it's new in `looked_up`, and then a lookup said so.
pub spec fn is_learned(
  was: Inventory,
  had: Set<Text>,
  stored: Inventory,
  looked_up: Set<Text>,
) -> Bool {
  (every name in had { looked_up.has(name) }) and every name: Text {
    if looked_up.has(name) and not had.has(name) {
      is_looked_up(stored, name)
    } else {
      stored.sizes.get(name) == was.sizes.get(name)
    }
  }
}

// What's known has only changed for files of this era that counted as stored.
pub spec fn only_stored_changed(of: Era, was: Inventory, now: Inventory) -> Bool {
  every name: Text {
    now.sizes.get(name) == was.sizes.get(name) or any file in files_of(of.backups, of.segments) {
      file.name == name and is_stored(was, file)
    }
  }
}

pub spec fn is_confirmed(chosen: Plan, of: Era, stored: Inventory) -> Bool {
  chosen.is_within(of)
    and (every index in chosen.backups { is_looked_up(stored, of.backups[index].file.name) })
    and every index in chosen.segments { is_looked_up(stored, of.segments[index].file.name) }
}

// Returns the smallest plan whose every file a lookup has confirmed. It starts from the catalog's
// word, and a plan that loses a file is made again without it. The rest of the database's `files`
// are only checked if that would take more than a few lookups, or there's no plan. The names that
// it asks about go in `looked_up`, so that a later search needn't ask again.
pub fn confirmed_plan(
  server: Storage,
  of: Era,
  files: [File],
  edit stored: Inventory,
  edit looked_up: Set<Text>,
  moment: Moment,
) -> Plan? {
  proved require looked_up.is_empty() and files.all_distinct(file => file.name)
  proved require every file in files { stored.has_size_of(file) }
  claim if succeeds {
    every name in looked_up { is_looked_up(stored, name) }
  }

  claim if succeeds { (result is not none) == is_restorable(of, stored, moment) }
  claim if succeeds and result is some(chosen) { chosen.is_smallest(of, stored, moment) }
  claim if succeeds and result is some(chosen) { is_confirmed(chosen, of, stored) }
  claim if succeeds and result is none {
    every file in files { has_spoken_of(stored, file) }
  }

  // Only a lookup changes what's known.
  claim every name: Text {
    stored.sizes.get(name) == (old stored).sizes.get(name) or is_looked_up(stored, name)
  }

  // However many files are gone, it doesn't start again for each.
  claim plan.smallest.calls.size <= 60

  var reach = 1, has_skimmed = false
  spec var losses = 0
  loop {
    invariant 0 <= losses <= 58 and reach == 1 << losses
    invariant plan.smallest.calls.size == losses + if has_skimmed { 1 } else { 0 }
    invariant if has_skimmed {
      every file in files { has_spoken_of(stored, file) }
    }

    invariant every file in files { looked_up.has(file.name) or stored.has_size_of(file) }

    // No list is that long, so by then every file has been looked up, and this round is the last.
    invariant reach < 1 << 57 or has_all_stored(looked_up, of, stored)
    invariant every name in looked_up { is_looked_up(stored, name) }
    invariant every name: Text {
      stored.sizes.get(name) == (old stored).sizes.get(name) or is_looked_up(stored, name)
    }

    spec planned_for = stored
    best = plan.smallest(Survey(of, stored), moment)
    is_quick = best is some(hoped) and looked_up.size + hoped.files(of).size <= few_lookups
    if not is_quick and not has_skimmed {
      skim_and_look_up(server, files, edit stored, edit looked_up)
      has_skimmed = true
      continue
    }

    chosen = try best
    if confirm_plan(server, of, chosen, moment, reach, edit stored, edit looked_up) {
      proof same_sizes(of, planned_for, stored, moment)
      return chosen
    }

    reach *= 2
    spec losses += 1
  }
}

// Looks up each of these files that a skim of the listing doesn't show with its size.
fn skim_and_look_up(
  server: Storage,
  files: [File],
  edit stored: Inventory,
  edit looked_up: Set<Text>,
) {
  proved require files.all_distinct(file => file.name)
  proved require every file in files { looked_up.has(file.name) or stored.has_size_of(file) }
  claim if succeeds {
    is_learned(old stored, old looked_up, stored, looked_up)
      and every file in files { looked_up.has(file.name) or has_spoken_of(stored, file) }
  }

  claim every name: Text {
    stored.sizes.get(name) == (old stored).sizes.get(name) or is_looked_up(stored, name)
  }

  listed = server.skim(files)
  look_up_new(server, listed.lacking(files), edit stored, edit looked_up)
}

// Says whether storage still holds all of a plan's files. Files are often deleted in batches, so if
// one is gone, those within `reach` of the moment are looked up too. A caller that reaches twice as
// far each time finds a large batch in a few rounds, and a small one in a few lookups.
pub fn confirm_plan(
  server: Storage,
  of: Era,
  chosen: Plan,
  moment: Moment,
  reach: Int,
  edit stored: Inventory,
  edit looked_up: Set<Text>,
) -> Bool {
  proved require chosen.works(of, stored, moment) and reach >= 0
  claim if succeeds {
    is_learned(old stored, old looked_up, stored, looked_up)
      and only_stored_changed(of, old stored, stored)
  }

  claim every name: Text {
    stored.sizes.get(name) == (old stored).sizes.get(name) or is_looked_up(stored, name)
  }

  claim if succeeds and result {
    (every name: Text { stored.sizes.get(name) == (old stored).sizes.get(name) })
      and (every index in chosen.backups { looked_up.has(of.backups[index].file.name) })
      and every index in chosen.segments { looked_up.has(of.segments[index].file.name) }
  }

  // With enough reach it looks up every file, and after that no plan loses one.
  claim if succeeds and not result {
    not has_all_stored(old looked_up, of, old stored)
      and (reach < max(of.backups.size, of.segments.size) or has_all_stored(looked_up, of, stored))
  }

  files = chosen.files(of)
  prove every file in files { is_stored(stored, file) }
  prove every file in files { files_of(of.backups, of.segments).has(file) }
  prove if has_all_stored(looked_up, of, stored) {
    every file in files { looked_up.has(file.name) }
  }

  // The batches grow with the reach, so that scattered losses don't take a round each.
  if confirm(server, files, max(reach, storage.lookups_at_once), edit stored, edit looked_up) {
    prove every i, index in chosen.backups {
      looked_up.has(files[i].name) and files[i] == of.backups[index].file
    }

    prove every i, index in chosen.segments {
      looked_up.has(files[chosen.backups.size + i].name)
        and files[chosen.backups.size + i] == of.segments[index].file
    }

    return true
  }

  prove only_stored_changed(of, old stored, stored)
  nearby = nearest_files(of, moment, reach).filter(file => stored.holds(file))
  look_up_new(server, nearby, edit stored, edit looked_up)
  false
}

spec fn has_all_stored(names: Set<Text>, of: Era, stored: Inventory) -> Bool {
  every file in files_of(of.backups, of.segments) {
    if is_stored(stored, file) { names.has(file.name) }
  }
}

// Returns the `count` backups and the `count` segments that are nearest in time to the moment.
fn nearest_files(of: Era, moment: Moment, count: Int) -> List<File> {
  proved require count >= 0
  claim every file in result { files_of(of.backups, of.segments).has(file) }
  claim if count >= max(of.backups.size, of.segments.size) {
    every file in files_of(of.backups, of.segments) { result.has(file) }
  }

  backups = of.backups.sorted_by(backup => (backup.mark.time - moment).abs())
  segments = of.segments.sorted_by(segment => (segment.mark.time - moment).abs())
  backups.first_items(count).map(backup => backup.file)
    + segments.first_items(count).map(segment => segment.file)
}

// Says whether storage still holds all these files of a plan. One loss may make the rest useless,
// so it looks them up in batches that double, and stops at the first that has one. It works mostly
// from the start, which an earlier offer would need anyway. But the last files are shared with
// other plans for the moment, and a loss there shouldn't wait behind a long log.
fn confirm(
  server: Storage,
  files: [File],
  first_batch: Int,
  edit stored: Inventory,
  edit looked_up: Set<Text>,
) -> Bool {
  proved require first_batch > 0 and every file in files { is_stored(stored, file) }
  claim if succeeds { is_learned(old stored, old looked_up, stored, looked_up) }
  claim every name: Text {
    stored.sizes.get(name) == (old stored).sizes.get(name)
      or any file in files { file.name == name }
  }

  claim if succeeds and result {
    every file in files { looked_up.has(file.name) }
  }

  claim every name: Text {
    stored.sizes.get(name) == (old stored).sizes.get(name) or is_looked_up(stored, name)
  }

  claim every name: Text {
    stored.sizes.get(name) == (old stored).sizes.get(name) or fails or looked_up.has(name)
  }

  claim if succeeds and result {
    every name: Text { stored.sizes.get(name) == (old stored).sizes.get(name) }
  }

  claim if succeeds and every file in files { (old looked_up).has(file.name) } { result }

  unconfirmed = files.filter(file => not looked_up.has(file.name))
  var count = first_batch
  loop {
    invariant count > 0 and is_learned(old stored, old looked_up, stored, looked_up)
    invariant every name: Text { stored.sizes.get(name) == (old stored).sizes.get(name) }

    batch = unconfirmed.first_items(count) + unconfirmed.last_items(count / 4)
    look_up_new(server, batch, edit stored, edit looked_up)
    if not batch.all(file => stored.holds(file)) { return false }
    if count >= unconfirmed.size { return true }
    count *= 2
  }
}

// Looks up each of these files that hasn't been yet.
fn look_up_new(server: Storage, files: [File], edit stored: Inventory, edit looked_up: Set<Text>) {
  claim if succeeds {
    is_learned(old stored, old looked_up, stored, looked_up)
      and every file in files { looked_up.has(file.name) }
  }

  claim every name: Text {
    stored.sizes.get(name) == (old stored).sizes.get(name)
      or (is_looked_up(stored, name) and any file in files { file.name == name })
  }

  unconfirmed = files.filter(file => not looked_up.has(file.name))
  server.record_lookups(edit stored, unconfirmed)
  for done, file in unconfirmed {
    invariant every name: Text {
      looked_up.has(name)
        == ((old looked_up).has(name) or any at in 0..done { unconfirmed[at].name == name })
    }

    looked_up.add(file.name)
  }
}

// The rules only ask an inventory for sizes, so the order in which it learned them doesn't matter.
pub proof fn same_sizes(of: Era, one: Inventory, other: Inventory, moment: Moment) {
  require every name: Text { one.sizes.get(name) == other.sizes.get(name) }
  claim if is_restorable(of, one, moment) { is_restorable(of, other, moment) }
  claim every any_plan: Plan {
    any_plan.works(of, one, moment) == any_plan.works(of, other, moment)
  }

  prove every index in 0..of.backups.size {
    has_chain(of, one, index) == has_chain(of, other, index)
  }
}
