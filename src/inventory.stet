// What storage is believed to hold.
import ./database { ByteCount, File }

pub type Inventory { pub readonly sizes: Map<Text, ByteCount> = Map() }

pub fn Inventory.new() -> Inventory { Inventory {} }

// What storage would hold if nothing had been lost.
pub fn Inventory.as_cataloged(files: [File]) -> Inventory {
  proved require files.all_distinct(file => file.name)
  claim every file in files { result.has_size_of(file) }

  var stored = Inventory()
  for file in files { stored.record(file.name, file.size) }

  stored
}

// Notes the size that storage has for a file, or that it has no such file.
pub fn Inventory.record(edit self, name: Str, size: ByteCount?) {
  claim @sizes.get(name) == size
  claim every other: Text {
    other == name or @sizes.get(other) == (old @sizes).get(other)
  }

  if size is some(bytes) { @sizes[name] = bytes } else { @sizes.swap_remove(name) }
}

pub fn Inventory.has_size_of(self, file: File) -> Bool { @sizes.get(file.name) == file.size }

// Returns those of the files that it doesn't have with their size.
pub fn Inventory.lacking(self, files: [File]) -> List<File> {
  files.filter(file => not @has_size_of(file))
}

// Says whether a restore can count on this file.
pub fn Inventory.holds(self, file: File) -> Bool {
  @has_size_of(file) and not file.is_wrongly_empty()
}

pub spec fn Inventory.has_same_sizes(self, other: Inventory) -> Bool {
  every name: Text { @sizes.get(name) == other.sizes.get(name) }
}

pub spec fn Inventory.differs_only_in(self, files: [File], other: Inventory) -> Bool {
  every name: Text {
    @sizes.get(name) == other.sizes.get(name) or any file in files { file.name == name }
  }
}
