// Why the causes that gaps.stet finds are the right ones.
part of gaps

spec fn LogFaults.is_of(self, of: Era, stored: Inventory) -> Bool {
  (every position: Int { @listed.has(position) == blame.is_listed(of, position) })
    and @furthest.size == @missing.size
    and (every later in 0..@missing.size {
      every earlier in 0..=later {
        @missing[earlier].start <= @missing[later].start
          and @missing[earlier].mark.position <= @furthest[later]
          and @furthest[earlier] <= @furthest[later]
      }
    })
    and (every segment in of.segments { is_stored(stored, segment.file) or @missing.has(segment) })
    and every segment in @missing {
      of.segments.has(segment) and not is_stored(stored, segment.file)
    }
}

// If the backup at `index` is missing, or its parent is unlisted, that's behind the gap.
spec fn may_blame(index: Int, gap: Period, found: Survey) -> Bool {
  0 <= index < found.era.backups.size
    and found.era.backups[index].mark.time <= gap.last
    and blame.is_needed(index, gap, found.era, found.inventory)
}

// Nothing that's unusable in a chain is left out, once the chain has reached one of `broken`.
spec fn is_followed(index: Int, broken: [Int], found: Survey) -> Bool {
  0 <= index < found.is_usable.size and (found.is_usable[index] or broken.has(index))
}

spec fn are_closed(broken: [Int], found: Survey) -> Bool {
  every index in broken {
    0 <= index < found.era.backups.size
      and if found.era.backups[index].parent is :backup(parent) {
        is_followed(parent, broken, found)
      }
  }
}

spec fn names_faults_of(causes: [Cause], backup: Backup, stored: Inventory) -> Bool {
  (is_stored(stored, backup.file) or causes.has(:missing_backup(backup.file)))
    and (if backup.parent is :undone(name) { causes.has(:undone_parent(name, backup.file.name)) })
    and if backup.parent is :unlisted(name) { causes.has(:unlisted_parent(name, backup.file.name)) }
}

proof fn chain_is_mended(causes: [Cause], broken: [Int], found: Survey, index: Int) {
  require are_closed(broken, found), is_followed(index, broken, found)
  require every each in broken {
    names_faults_of(causes, found.era.backups[each], found.inventory)
  }

  claim has_mended_chain(causes, found.era, found.inventory, index)
  decreases index

  if found.era.backups[index].parent is :backup(parent) {
    chain_is_mended(causes, broken, found, parent)
  }
}

proof fn needs_no_mending(causes: [Cause], of: Era, stored: Inventory, index: Int) {
  claim if has_chain(of, stored, index) {
    has_mended_chain(causes, of, stored, index) and not is_stranded(of, index)
  }

  claim if causes.is_empty() and has_mended_chain(causes, of, stored, index) {
    has_chain(of, stored, index)
  }

  decreases index

  if 0 <= index < of.backups.size and of.backups[index].parent is :backup(parent) {
    needs_no_mending(causes, of, stored, parent)
  }
}

// Every position from `start` that any moment up to `last` may need is stored or named.
spec fn names_log(causes: [Cause], of: Era, stored: Inventory, start: Int, last: Moment) -> Bool {
  every position: Int {
    if start <= position
        and not is_far_enough(of.timeline.marks, position, last)
        and (any mark in of.timeline.marks { position < mark.position }) {
      is_logged(of, stored, position) or names_position(causes, position)
    }
  }
}

// Once the causes are put back, the backup at `index` serves every moment of the gap that any
// could. If it's stranded, so is every chain that begins before it, and each later one is mended.
spec fn is_start(causes: [Cause], of: Era, stored: Inventory, index: Int, gap: Period) -> Bool {
  0 <= index < of.backups.size
    and (index == 0 or of.backups[index].mark.time <= gap.first)
    and has_mended_chain(causes, of, stored, index)
    and names_log(causes, of, stored, of.backups[index].mark.position, gap.last)
    and if is_stranded(of, index) {
      every root, backup in of.backups {
        if backup.parent is :nothing | :unlisted(_) and backup.mark.time <= gap.last {
          root > index and has_mended_chain(causes, of, stored, root)
        }
      }
    }
}

// Where a chain begins decides whether it's stranded.
proof fn chain_has_root(causes: [Cause], of: Era, stored: Inventory, index: Int) {
  require 0 <= index < of.backups.size
  claim is_stranded(of, index)
    or any root in 0..=index { of.backups[root].parent is :nothing | :unlisted(_) }
  claim if is_stranded(of, index) and has_mended_chain(causes, of, stored, index) {
    any cause in causes { cause is :undone_parent(_, _) }
  }

  decreases index

  if of.backups[index].parent is :backup(parent) { chain_has_root(causes, of, stored, parent) }
}

proof fn moment_is_closed(
  causes: [Cause],
  of: Era,
  stored: Inventory,
  index: Int,
  gap: Period,
  moment: Moment,
) {
  require is_start(causes, of, stored, index, gap),
    of.backups[index].mark.time <= moment <= gap.last
  require of.has(moment)
  require if blame.catalog_end(of) is some(newest) and newest.time < moment {
    causes.has(:catalog_ends(newest, of.until))
  }

  claim account_for(causes, of, stored, moment)

  if of.timeline.position_needed(moment) is some(end) {
    if not is_stranded(of, index) {
      // This backup serves the moment. A stranded one needs a later chain to do that.
      prove would_restore(causes, of, stored, index, end, moment)
    } else if of.backups.find_where(
      each => each.parent is :nothing | :unlisted(_) and each.mark.time <= moment
    ) is some(root) {
      // A backup that begins its own chain can't be stranded, so it serves instead.
      prove would_restore(causes, of, stored, root, end, moment)
    } else {
      chain_has_root(causes, of, stored, index)
      prove every other, backup in of.backups {
        backup.mark.time > moment or is_stranded(of, other)
      }
    }
  }
}

proof fn gap_is_closed(causes: [Cause], of: Era, stored: Inventory, gap: Period) {
  require of.has(gap.first), of.has(gap.last)
  require causes.has(:no_backup) or any backup in of.backups { backup.mark.time <= gap.first }
  require if blame.catalog_end(of) is some(newest) and newest.time < gap.last {
    causes.has(:catalog_ends(newest, of.until))
  }

  require if any backup in of.backups { backup.mark.time <= gap.last } {
    any index in 0..of.backups.size { is_start(causes, of, stored, index, gap) }
  }

  claim every moment: Moment {
    if gap.first <= moment <= gap.last { account_for(causes, of, stored, moment) }
  }

  prove every moment: Moment {
    every index, backup in of.backups {
      if max(backup.mark.time, gap.first) <= moment <= gap.last
          and is_start(causes, of, stored, index, gap) {
        account_for(causes, of, stored, moment)
      }
    }
  } by {
    moment_is_closed(causes, of, stored, index, gap, moment)
  }
}

// A moment that can't be restored takes at least one cause to account for.
proof fn has_a_cause(causes: [Cause], of: Era, stored: Inventory, moment: Moment) {
  require account_for(causes, of, stored, moment), not is_restorable(of, stored, moment)
  claim not causes.is_empty()

  prove every index in 0..of.backups.size {
    every end: Int {
      if causes.is_empty() and would_restore(causes, of, stored, index, end, moment) {
        rules.restores(of, stored, index, end, moment)
      }
    }
  } by {
    needs_no_mending(causes, of, stored, index)
  }
}

spec fn touch(earlier: Period, later: Period) -> Bool {
  earlier.first <= earlier.last < later.first <= later.last and earlier.last + 1us == later.first
}

proof fn parts_are_kept(earlier: Gap, later: Gap, whole: Gap, of: Database, stored: Inventory) {
  require touch(earlier.period, later.period)
  require whole.period.first == earlier.period.first, whole.period.last == later.period.last
  require every cause: Cause {
    whole.causes.has(cause) == (earlier.causes.has(cause) or later.causes.has(cause))
  }

  require blame.is_explained(earlier, of, stored), blame.is_explained(later, of, stored)
  claim blame.is_explained(whole, of, stored)

  prove every piece: Gap {
    if blame.is_part(piece, earlier) or blame.is_part(piece, later) { blame.is_part(piece, whole) }
  }
}
