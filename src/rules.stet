// What SPEC.md means by a restorable moment. The claims are stated in these terms, which are never
// run, and call none of the code that they judge.
import ./database { File }
import ./era { Era }
import ./inventory { Inventory }
import ./timeline { Mark }

// A file of the wrong size counts as missing. So does an empty one, unless it's an idle segment.
pub spec fn is_stored(stored: Inventory, file: File) -> Bool {
  stored.sizes.get(file.name) is some(size) and size == file.size and (size > 0 or file.is_idle)
}

// Storage holds this backup, and all that it's built on, down to a full backup.
pub spec fn has_chain(of: Era, stored: Inventory, index: Int) -> Bool {
  decreases index

  if not 0 <= index < of.backups.size { return false }

  is_stored(stored, of.backups[index].file) and match of.backups[index].parent {
    :nothing => true
    :backup(parent) => parent < index and has_chain(of, stored, parent)
    :unlisted(_) | :undone(_) => false
  }
}

pub spec fn is_logged(of: Era, stored: Inventory, position: Int) -> Bool {
  any segment in of.segments {
    is_stored(stored, segment.file) and segment.start <= position < segment.mark.position
  }
}

// The marks show that every change up to `moment` comes before `position`.
pub spec fn is_far_enough(marks: [Mark], position: Int, moment: Moment) -> Bool {
  (any mark in marks { mark.time >= moment and mark.position <= position })
    and every mark in marks { mark.time > moment or mark.position <= position }
}

// From the backup at `index`, an unbroken run of stored log leads to `end`, which is far enough.
pub spec fn restores(of: Era, stored: Inventory, index: Int, end: Int, moment: Moment) -> Bool {
  0 <= index < of.backups.size
    and has_chain(of, stored, index)
    and of.backups[index].mark.time <= moment
    and (every position in of.backups[index].mark.position..end { is_logged(of, stored, position) })
    and is_far_enough(of.timeline.marks, end, moment)
}

pub spec fn is_restorable(of: Era, stored: Inventory, moment: Moment) -> Bool {
  any index in 0..of.backups.size {
    any end: Int { restores(of, stored, index, end, moment) }
  }
}
