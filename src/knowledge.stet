// What a plan or a refusal knows of storage. It starts from the catalog's word, and learns by
// lookups, none of which it makes twice.
import ./database { File }
import ./inventory { Inventory }
import ./storage { Storage, has_spoken_of, is_looked_up }

pub type Knowledge { pub readonly stored: Inventory, pub readonly looked_up: Set<Text> = Set() }
  claim every method { @follows(old self) }

// Only a lookup changes what's known. A name that's new in `looked_up` has the size that its lookup
// gave, and any other is as it was.
pub spec fn Knowledge.follows(self, was: Knowledge) -> Bool {
  (every name in was.looked_up { @looked_up.has(name) }) and every name: Text {
    if @looked_up.has(name) and not was.looked_up.has(name) {
      is_looked_up(@stored, name)
    } else {
      @stored.sizes.get(name) == was.stored.sizes.get(name)
    }
  }
}

// Each name in `looked_up` really was, and has the size that its lookup gave.
pub spec fn Knowledge.matches_lookups(self) -> Bool {
  every name in @looked_up { is_looked_up(@stored, name) }
}

pub spec fn Knowledge.has_looked_up(self, files: [File]) -> Bool {
  every file in files { @looked_up.has(file.name) }
}

// Nothing has been looked up yet, and these files have the sizes in their rows.
pub spec fn Knowledge.is_as_cataloged(self, files: [File]) -> Bool {
  @looked_up.is_empty() and every file in files { @stored.has_size_of(file) }
}

pub fn Knowledge.as_cataloged(files: [File]) -> Knowledge {
  proved require files.all_distinct(file => file.name)
  claim result.is_as_cataloged(files)

  Knowledge { stored: Inventory.as_cataloged(files) }
}

// Looks up each of these files that hasn't been yet.
pub fn Knowledge.look_up(edit self, server: Storage, files: [File]) {
  claim if succeeds { @has_looked_up(files) }

  // It learns of no other file.
  claim @stored.differs_only_in(files, old @stored)

  unasked = files.filter(file => not @looked_up.has(file.name))
  server.record_lookups(edit @stored, unasked)
  for done, file in unasked {
    invariant every name: Text {
      @looked_up.has(name)
        == ((old @looked_up).has(name) or any at in 0..done { unasked[at].name == name })
    }

    @looked_up.add(file.name)
  }
}

// Looks up each of these files that a skim of the listing doesn't show with its size. This is to a
// plan what `Storage.list_and_look_up` is to a report.
pub fn Knowledge.skim_and_look_up(edit self, server: Storage, files: [File]) {
  proved require files.all_distinct(file => file.name)
  proved require every file in files { @looked_up.has(file.name) or @stored.has_size_of(file) }
  claim if succeeds {
    every file in files { @looked_up.has(file.name) or has_spoken_of(@stored, file) }
  }

  listed = server.skim(files)
  @look_up(server, listed.lacking(files))
}
