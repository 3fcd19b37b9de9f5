// Why the causes that gaps.stet finds are the right ones.
part of gaps

spec fn LogFaults.is_of(self, of: Database, stored: Inventory) -> Bool {
  (every position: Int { @listed.has(position) == blame.is_listed(of, position) })
    and every segment in @missing {
      of.segments.has(segment) and not is_stored(stored, segment.file)
    }
}

spec fn is_fault_of(cause: Cause, backup: Backup, stored: Inventory) -> Bool {
  match cause {
    :missing_backup(file) => file == backup.file and not is_stored(stored, file)
    :unlisted_parent(name, child) => child == backup.file.name and backup.parent == :unlisted(name)
    else => false
  }
}
