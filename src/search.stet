// Confirms plans by looking up their files, one plan after another until storage holds one.
import ./database { File, files_of }
import ./era { Era }
import ./inventory { Inventory }
import ./knowledge { Knowledge }
import ./plan { Plan }
import ./rules { is_restorable, is_stored }
import ./storage { Storage }

// A search counts the plans that have lost a file, and looks up more at a time after each.
pub type Search { pub readonly losses: Size = 0 }

pub fn Search.new() -> Search { Search {} }

// How many of a plan's files to look up first. It grows so that scattered losses don't take a plan
// each.
fn Search.first_batch(self) -> Int { max(1 << @losses, storage.lookups_at_once) }

// How many backups, and how many segments, to look up around the moment after a loss. Files are
// often deleted together, and doubling finds many in a few plans, and a few in a few lookups.
fn Search.nearby_count(self) -> Int { 1 << @losses }

// What's known has only changed for files of this era that counted as stored.
pub spec fn only_stored_changed(of: Era, was: Inventory, now: Inventory) -> Bool {
  every name: Text {
    now.sizes.get(name) == was.sizes.get(name) or any file in files_of(of.backups, of.segments) {
      file.name == name and is_stored(was, file)
    }
  }
}

// Each file of the era that counts as stored has been looked up, so no plan can lose one.
pub spec fn is_settled(of: Era, known: Knowledge) -> Bool {
  every file in files_of(of.backups, of.segments) {
    if is_stored(known.stored, file) { known.looked_up.has(file.name) }
  }
}

// Says whether storage still holds all of a plan's files. If it doesn't, some files near the moment
// are looked up too, and the caller should plan again from what's then known.
pub fn Search.confirm(
  edit self,
  server: Storage,
  of: Era,
  chosen: Plan,
  moment: Moment,
  edit known: Knowledge,
) -> Bool {
  proved require chosen.works(of, known.stored, moment)
  claim known.follows(old known)

  // It may find a file gone, but never brings one back.
  claim if succeeds { only_stored_changed(of, old known.stored, known.stored) }

  // A yes rests on a lookup of each file, and changes no size, so the plan is still the smallest.
  claim if succeeds and result {
    known.stored.has_same_sizes(old known.stored)
      and (every index in chosen.backups { known.looked_up.has(of.backups[index].file.name) })
      and every index in chosen.segments { known.looked_up.has(of.segments[index].file.name) }
  }

  // A search ends, since enough losses settle its era, and after that the answer is never no.
  claim if succeeds and not result {
    @losses == old @losses + 1
      and not is_settled(of, old known)
      and ((1 << old @losses) < max(of.backups.size, of.segments.size) or is_settled(of, known))
  }

  files = chosen.files(of)
  prove every file in files { files_of(of.backups, of.segments).has(file) }

  if look_up_until_loss(server, files, @first_batch(), edit known) is :all_stored { return true }

  prove only_stored_changed(of, old known.stored, known.stored)
  nearby = nearest_files(of, moment, @nearby_count()).filter(file => known.stored.holds(file))
  known.look_up(server, nearby)
  @losses += 1
  false
}

type Outcome = all_stored | found_loss

// Looks up a plan's files. One loss may make the rest useless, so it goes in batches that double,
// and stops at the first that has one.
fn look_up_until_loss(
  server: Storage,
  files: [File],
  first_batch: Int,
  edit known: Knowledge,
) -> Outcome {
  proved require first_batch > 0 and every file in files { is_stored(known.stored, file) }

  // It learns only by lookups, and only of these files.
  claim known.follows(old known) and known.stored.differs_only_in(files, old known.stored)

  // They're only called stored once each has been looked up, and was as expected.
  claim if succeeds and result is :all_stored {
    known.has_looked_up(files) and known.stored.has_same_sizes(old known.stored)
  }

  // A file that a lookup has found can't be lost later in the run.
  claim if succeeds and (old known).has_looked_up(files) { result is :all_stored }

  unasked = files.filter(file => not known.looked_up.has(file.name))
  var count = first_batch
  loop {
    invariant known.stored.has_same_sizes(old known.stored)

    // The last files are shared with other plans for the moment, so a loss there shouldn't wait
    // behind a long log. They get only a quarter as many lookups, since a loss before them wastes
    // those, while an earlier offer would need the first files anyway.
    batch = unasked.first_items(count) + unasked.last_items(count / 4)
    known.look_up(server, batch)
    if not batch.all(file => known.stored.holds(file)) { return :found_loss }
    if count >= unasked.size { return :all_stored }
    count *= 2
  }
}

// Returns the `count` backups and the `count` segments that are nearest in time to the moment.
fn nearest_files(of: Era, moment: Moment, count: Int) -> List<File> {
  proved require count >= 0
  claim every file in result { files_of(of.backups, of.segments).has(file) }
  claim if count >= max(of.backups.size, of.segments.size) {
    every file in files_of(of.backups, of.segments) { result.has(file) }
  }

  backups = of.backups.sorted_by(backup => (backup.mark.time - moment).abs())
  segments = of.segments.sorted_by(segment => (segment.mark.time - moment).abs())
  backups.first_items(count).map(backup => backup.file)
    + segments.first_items(count).map(segment => segment.file)
}

// The rules only ask an inventory for sizes, so the order in which it learned them doesn't matter.
pub proof fn same_sizes(of: Era, one: Inventory, other: Inventory, moment: Moment) {
  require one.has_same_sizes(other)
  claim if is_restorable(of, one, moment) { is_restorable(of, other, moment) }
  claim every any_plan: Plan {
    any_plan.works(of, one, moment) == any_plan.works(of, other, moment)
  }
}
