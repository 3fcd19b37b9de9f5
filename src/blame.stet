// What SPEC.md means by the missing file or range behind a gap. Like the rules in rules.stet, these
// are never run, and call none of the code that they judge.
import ./database { Database }
import ./era { Era }
import ./gaps { Cause, Gap }
import ./history { era_of, is_era }
import ./inventory { Inventory }
import ./rules { has_chain, is_far_enough, is_logged, is_stored }
import ./timeline { Mark, Period }

// Storage lacks this position, the gap's last moment needs it, and no usable backup from before the
// gap has got past it.
pub spec fn is_hole(position: Int, gap: Period, of: Era, stored: Inventory) -> Bool {
  not is_logged(of, stored, position)
    and not is_far_enough(of.timeline.marks, position, gap.last)
    and every index, backup in of.backups {
      if has_chain(of, stored, index) and backup.mark.time <= gap.first {
        backup.mark.position <= position
      }
    }
}

// The stored log can't take the place of the backup at `index`, or of one that's built on it and
// was taken by the gap's end. It can only ever stand in for an increment, by leading on from the
// parent.
pub spec fn is_needed(index: Int, gap: Period, of: Era, stored: Inventory) -> Bool {
  decreases of.backups.size - index

  if not 0 <= index < of.backups.size { return false }

  backup = of.backups[index]
  :backup(parent) = backup.parent else return true
  (any position in of.backups[parent].mark.position..backup.mark.position {
    not is_logged(of, stored, position)
  })
    or any child in index + 1..of.backups.size {
      of.backups[child].parent == :backup(index)
        and of.backups[child].mark.time <= gap.last
        and is_needed(child, gap, of, stored)
    }
}

// What the cause says is true, and has a bearing on this gap.
pub spec fn is_behind(cause: Cause, gap: Period, of: Era, stored: Inventory) -> Bool {
  match cause {
    :no_backup => every backup in of.backups { backup.mark.time > gap.first }
    :missing_backup(file) => not is_stored(stored, file) and any index, backup in of.backups {
      backup.file == file and backup.mark.time <= gap.last and is_needed(index, gap, of, stored)
    }
    :unlisted_parent(name, child) => any backup in of.backups {
      backup.file.name == child
        and backup.parent == :unlisted(name)
        and backup.mark.time <= gap.last
    }
    :undone_parent(name, child) => any backup in of.backups {
      backup.file.name == child and backup.parent == :undone(name) and backup.mark.time <= gap.last
    }
    :missing_segment(segment) => of.segments.has(segment)
      and not is_stored(stored, segment.file)
      and any position in segment.start..segment.mark.position {
        is_hole(position, gap, of, stored)
      }
    :unlisted_log(range) => range.start < range.end and every position in range.start..range.end {
      is_hole(position, gap, of, stored) and not is_listed(of, position)
    }
    :catalog_ends(newest, until) =>
      catalog_end(of) == newest and until == of.until and newest.time < gap.last
  }
}

pub spec fn catalog_end(of: Era) -> Mark? {
  if of.timeline.marks.is_empty() { of.start } else { of.timeline.marks.last() }
}

pub spec fn is_listed(of: Era, position: Int) -> Bool {
  any segment in of.segments { segment.start <= position < segment.mark.position }
}

pub spec fn are_behind(causes: [Cause], gap: Period, of: Era, stored: Inventory) -> Bool {
  every cause in causes { is_behind(cause, gap, of, stored) }
}

// The backup at `index` is built on one that was undone, so no file can mend its chain.
pub spec fn is_stranded(of: Era, index: Int) -> Bool {
  decreases index

  0 <= index < of.backups.size and match of.backups[index].parent {
    :nothing | :unlisted(_) => false
    :backup(parent) => parent < index and is_stranded(of, parent)
    :undone(_) => true
  }
}

// The causes name all that's wrong with the chain of the backup at `index`. Unless it's stranded,
// it would be whole if what they name were put back.
pub spec fn has_mended_chain(causes: [Cause], of: Era, stored: Inventory, index: Int) -> Bool {
  decreases index

  if not 0 <= index < of.backups.size { return false }

  backup = of.backups[index]
  (is_stored(stored, backup.file) or causes.has(:missing_backup(backup.file)))
    and match backup.parent {
      :nothing => true
      :backup(parent) => parent < index and has_mended_chain(causes, of, stored, parent)
      :unlisted(name) => causes.has(:unlisted_parent(name, backup.file.name))
      :undone(name) => causes.has(:undone_parent(name, backup.file.name))
    }
}

pub spec fn names_position(causes: [Cause], position: Int) -> Bool {
  any cause in causes {
    match cause {
      :missing_segment(segment) => segment.start <= position < segment.mark.position
      :unlisted_log(range) => range.start <= position < range.end
      else => false
    }
  }
}

// This is `rules.restores`, if what the causes name were put back.
pub spec fn would_restore(
  causes: [Cause],
  of: Era,
  stored: Inventory,
  index: Int,
  end: Int,
  moment: Moment,
) -> Bool {
  0 <= index < of.backups.size
    and has_mended_chain(causes, of, stored, index)
    and not is_stranded(of, index)
    and of.backups[index].mark.time <= moment
    and (every position in of.backups[index].mark.position..end {
      is_logged(of, stored, position) or names_position(causes, position)
    })
    and is_far_enough(of.timeline.marks, end, moment)
}

// Putting back what the causes name would restore the moment. No file can if it's before the oldest
// backup or after the catalog's end, or its backups are all stranded, and then the causes say that.
pub spec fn account_for(causes: [Cause], of: Era, stored: Inventory, moment: Moment) -> Bool {
  if every backup in of.backups { backup.mark.time > moment } { return causes.has(:no_backup) }
  if catalog_end(of) is some(newest) and newest.time < moment {
    return causes.has(:catalog_ends(newest, of.until))
  }

  if every index, backup in of.backups { backup.mark.time > moment or is_stranded(of, index) } {
    return any cause in causes { cause is :undone_parent(_, _) }
  }

  any index in 0..of.backups.size {
    any end: Int { would_restore(causes, of, stored, index, end, moment) }
  }
}

// The causes name nothing that isn't behind the gap, and leave out nothing that would close it.
pub spec fn are_causes_of(causes: [Cause], gap: Period, of: Era, stored: Inventory) -> Bool {
  are_behind(causes, gap, of, stored) and every moment: Moment {
    if gap.first <= moment <= gap.last { account_for(causes, of, stored, moment) }
  }
}

// The gap lies within one era, and its causes explain it by what that era may use.
pub spec fn is_explained_by_era(gap: Gap, of: Database, stored: Inventory) -> Bool {
  opaque

  any era: Era {
    is_era(era, of, era_of(of.rewinds.all, gap.period.first))
      and era.has(gap.period.last)
      and are_causes_of(gap.causes, gap.period, era, stored)
  }
}

pub spec fn is_part(piece: Gap, gap: Gap) -> Bool {
  gap.period.first <= piece.period.first <= piece.period.last <= gap.period.last
    and every cause in piece.causes { gap.causes.has(cause) }
}

// Each of the gap's moments and causes belongs to a part of it that one era explains.
pub spec fn is_explained(gap: Gap, of: Database, stored: Inventory) -> Bool {
  opaque

  (every moment: Moment {
    if gap.period.first <= moment <= gap.period.last {
      any piece: Gap {
        is_explained_by_era(piece, of, stored)
          and is_part(piece, gap)
          and piece.period.first <= moment <= piece.period.last
      }
    }
  })
    and every cause in gap.causes {
      any piece: Gap {
        is_explained_by_era(piece, of, stored) and is_part(piece, gap) and piece.causes.has(cause)
      }
    }
}

pub spec fn are_explained(gaps: [Gap], of: Database, stored: Inventory) -> Bool {
  every gap in gaps { is_explained(gap, of, stored) }
}

pub spec fn names_file(causes: [Cause], name: Str) -> Bool {
  any cause in causes {
    match cause {
      :missing_backup(file) => file.name == name
      :missing_segment(segment) => segment.file.name == name
      else => false
    }
  }
}

pub spec fn any_gap_names(gaps: [Gap], name: Str) -> Bool {
  any gap in gaps { names_file(gap.causes, name) }
}
