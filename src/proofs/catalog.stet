// Why sorting and linking the backups changes nothing that the rows say.
part of catalog

// Each of `linked` is the backup at the same place in `listed`.
spec fn are_linked_in_order(listed: [Backup], linked: [Backup]) -> Bool {
  linked.size == listed.size
    and every index, backup in linked { rows.is_linked(listed[index], backup, linked) }
}

proof fn backups_are_kept(written: [Backup], listed: [Backup], linked: [Backup]) {
  require is_permutation(listed, written), are_linked_in_order(listed, linked)
  claim rows.are_linked(written, linked)
}

proof fn files_are_kept(entry: Entry, listed: [Backup], linked: [Backup]) {
  require is_permutation(listed, rows.backups(entry)), are_linked_in_order(listed, linked)

  spec files = database.files_of(linked, rows.segments(entry))
  claim files.all_distinct(file => file.name) == rows.files(entry).all_distinct(file => file.name)
  claim files.sum(file => file.size) == rows.files(entry).sum(file => file.size)

  prove linked.map(backup => backup.file) == listed.map(backup => backup.file)
  prove is_permutation(files, rows.files(entry))
  permutation_distinct(files, rows.files(entry), file => file.name)
}

proof fn marks_are_kept(entry: Entry, listed: [Backup], linked: [Backup]) {
  require is_permutation(listed, rows.backups(entry)), are_linked_in_order(listed, linked)
  claim is_permutation(database.marks_of(linked, rows.segments(entry)), rows.marks(entry))

  prove linked.map(backup => backup.mark) == listed.map(backup => backup.mark)
}

proof fn parents_are_kept(entry: Entry, listed: [Backup]) {
  require is_permutation(listed, rows.backups(entry))
  claim rows.follow_parents(listed) == rows.follow_parents(rows.backups(entry))
  claim if rows.files(entry).all_distinct(file => file.name) {
    listed.all_distinct(backup => backup.file.name)
  }
}
