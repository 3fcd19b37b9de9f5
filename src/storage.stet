// Asks the storage server what it holds. Every failure to get an answer is passed on, so that it's
// never mistaken for a missing file.
part listing, patience

import backoff
import error
import json { Json }
import settings
import tasks
import web { Http }
import ./database { ByteCount, Database, File }
import ./inventory { Inventory }

pub const lookups_at_once = 8

pub type Storage { api: web.Client }

pub fn configured() -> Storage {
  url = settings.url("STORAGE_URL") else fail error.bad_request("STORAGE_URL isn't set")
  auth: web.Auth? = if settings.has("STORAGE_TOKEN") {
    web.bearer_from_env("STORAGE_TOKEN", url)
  } else {
    none
  }

  // Every call only reads, so any that may do better another time is repeated.
  retry = web.Retry {
    max_attempts: 5,
    statuses: [408, 429, 500, 502, 503, 504],
    first_delay: 500ms,

    // A budget would end a long run at a call's first failure. Retries can't add to the load here,
    // since only a few calls are made at once, and the first to use up its tries ends the run.
    budget: false,
  }

  Storage { api: web.Client { site: web.site(url), auth, timeout: 30s, retry } }
}

fn Storage.get<T: Json + Owned>(self, path: Url) -> T {
  with Http = Patient {} { @api.get_json<T>(path) }
}

data FileRow is Json { name: Text, size: ByteCount }

// A lookup of this name said what the inventory has for it.
pub spec fn is_looked_up(stored: Inventory, name: Str) -> Bool {
  any Storage.look_up(_, asked) returned size { asked == name and stored.sizes.get(name) == size }
}

// A page of the listing showed this name with this size.
spec fn is_listed(name: Str, size: Int) -> Bool {
  any web.Client.get_json<Page>(_, _) returned page {
    any row in page.files { row.name == name and row.size == size }
  }
}

pub spec fn is_from_listing(listed: Inventory) -> Bool {
  every name, size in listed.sizes { is_listed(name, size) }
}

// Only a lookup can show that storage lacks a file, and only storage's word that it has it.
pub spec fn has_spoken_of(stored: Inventory, file: File) -> Bool {
  is_looked_up(stored, file.name)
    or (stored.sizes.get(file.name) == file.size and is_listed(file.name, file.size))
}

pub spec fn has_spoken_of_all(stored: Inventory, of: Database) -> Bool {
  every file in database.files_of(of.backups, of.segments) { has_spoken_of(stored, file) }
}

// Each file has its row's size, unless a lookup said otherwise.
pub spec fn are_losses_looked_up(stored: Inventory, of: Database) -> Bool {
  every file in database.files_of(of.backups, of.segments) {
    stored.sizes.get(file.name) == file.size or is_looked_up(stored, file.name)
  }
}

pub spec fn are_backups_looked_up(stored: Inventory, of: Database) -> Bool {
  every backup in of.backups { is_looked_up(stored, backup.file.name) }
}

pub spec fn is_log_looked_up(stored: Inventory, of: Database) -> Bool {
  every segment in of.segments { is_looked_up(stored, segment.file.name) }
}

pub spec fn is_listing_unread() -> Bool { Storage.next_page never called }

// Finds out which of these files storage holds. The listing may lag, so any file that it leaves
// out, or shows with another size, is then looked up by name. Those in `to_confirm` are looked up
// whatever it shows.
//
// A report mustn't skim instead. A skim leaves some listed segments to be looked up, which may find
// a loss that the listing hides. The report would then depend on how the files are named, and on
// what else storage holds.
pub fn Storage.list_and_look_up(self, files: [File], to_confirm: [File]) -> Inventory {
  proved require every file in to_confirm { files.has(file) }
  claim if succeeds {
    (every file in files { has_spoken_of(result, file) })
      and every file in to_confirm { is_looked_up(result, file.name) }
  }

  var stored = @list(files)
  doubted = stored.lacking(files) + to_confirm.filter(file => stored.has_size_of(file))
  @record_lookups(edit stored, doubted)
  stored
}

// Finds out which of these files storage holds by a lookup of each, so the listing isn't needed.
pub fn Storage.look_up_all(self, files: [File]) -> Inventory {
  claim if succeeds {
    every file in files { is_looked_up(result, file.name) }
  }

  var stored = Inventory()
  @record_lookups(edit stored, files)
  stored
}

// Looks up each of these files, and puts the answer in place of whatever the inventory had for it.
pub fn Storage.record_lookups(self, edit stored: Inventory, files: [File]) {
  claim if succeeds {
    every file in files { is_looked_up(stored, file.name) }
  }

  claim stored.differs_only_in(files, old stored)
  claim if fails { stored.has_same_sizes(old stored) }

  // Databases may share a file, and one lookup serves them all.
  names = names_of(files).keys()
  sizes = tasks.map(names, max_tasks: lookups_at_once, name => @look_up(name))
  prove every index, name in names {
    any Storage.look_up(_, asked) returned size { asked == name and size == sizes[index] }
  }

  for index, name in names {
    invariant every at in 0..index { is_looked_up(stored, names[at]) }

    stored.record(name, sizes[index])
  }
}

// The name goes in the query, since a path can't carry one such as "a/../b".
fn Storage.look_up(self, name: Str) -> ByteCount? {
  claim if succeeds and result is some(size) {
    any web.Client.get_json<FileRow>(_, _) returned row { row.name == name and row.size == size }
  }

  // No other failure is taken for a missing file.
  claim if succeeds and result is none {
    any web.Client.get_json<FileRow>(_, _) failed e { e.code == "404" }
  }

  row = @get<FileRow>("/file?name={name}") catch error.Error { code: "404", .. } { return none }

  if row.name != name { fail error.new(502, "a lookup answered for another file") }
  row.size
}

fn names_of(files: [File]) -> Set<Str> { Set.of(files.map(file => file.name[..])) }
