// What SPEC.md means by the missing file or range behind a gap. Like the rules in rules.stet, these
// are never run, and call none of the code that they judge.
import ./database { Database }
import ./gaps { Cause }
import ./inventory { Inventory }
import ./rules { has_chain, is_far_enough, is_logged, is_stored }
import ./timeline { Period }

// Storage lacks this position, the gap's last moment needs it, and no usable backup from before the
// gap has got past it.
pub spec fn is_hole(position: Int, gap: Period, of: Database, stored: Inventory) -> Bool {
  not is_logged(of, stored, position)
    and not is_far_enough(of.timeline.marks, position, gap.last)
    and every index, backup in of.backups {
      if has_chain(of, stored, index) and backup.mark.time <= gap.first {
        backup.mark.position <= position
      }
    }
}

// What the cause says is true, and has a bearing on this gap.
pub spec fn is_behind(cause: Cause, gap: Period, of: Database, stored: Inventory) -> Bool {
  match cause {
    :no_backup => every backup in of.backups { backup.mark.time > gap.first }
    :missing_backup(file) => not is_stored(stored, file)
      and any backup in of.backups { backup.file == file and backup.mark.time <= gap.last }
    :unlisted_parent(name, child) => any backup in of.backups {
      backup.file.name == child
        and backup.parent == :unlisted(name)
        and backup.mark.time <= gap.last
    }
    :missing_segment(segment) => of.segments.has(segment)
      and not is_stored(stored, segment.file)
      and any position in segment.start..segment.mark.position {
        is_hole(position, gap, of, stored)
      }
    :unlisted_log(range) => range.start < range.end and every position in range.start..range.end {
      is_hole(position, gap, of, stored) and not is_listed(of, position)
    }
    :catalog_ends(newest) => of.timeline.marks.last() == newest and newest.time < gap.last
  }
}

pub spec fn is_listed(of: Database, position: Int) -> Bool {
  any segment in of.segments { segment.start <= position < segment.mark.position }
}

pub spec fn are_behind(causes: [Cause], gap: Period, of: Database, stored: Inventory) -> Bool {
  every cause in causes { is_behind(cause, gap, of, stored) }
}
