// Asks the storage server what it holds. Every failure to get an answer is passed on, so that it's
// never mistaken for a missing file.
part patience

import backoff
import error
import json { Json }
import settings
import tasks
import web { Http }
import ./database { ByteCount, Database, File }
import ./inventory { Inventory }

const lookups_at_once = 8

pub type Storage { api: web.Client }

pub fn configured() -> Storage {
  url = settings.url("STORAGE_URL") else fail error.bad_request("STORAGE_URL isn't set")
  auth: web.Auth? = if settings.has("STORAGE_TOKEN") {
    web.bearer_from_env("STORAGE_TOKEN", url)
  } else {
    none
  }

  // Every call only reads, so any that may do better another time is repeated.
  retry = web.Retry {
    max_attempts: 5,
    statuses: [408, 429, 500, 502, 503, 504],
    first_delay: 500ms,

    // A budget would end a long run at a call's first failure. Retries can't add to the load here,
    // since only a few calls are made at once, and the first to use up its tries ends the run.
    budget: false,
  }

  Storage { api: web.Client { site: web.site(url), auth, timeout: 30s, retry } }
}

fn Storage.get<T: Json + Owned>(self, path: Url) -> T {
  with Http = Patient {} { @api.get_json<T>(path) }
}

data FileRow is Json { name: Text, size: ByteCount }

data Page is Json { files: List<FileRow>, next_page: Text? }

// A lookup of this name said what the inventory has for it.
pub spec fn is_looked_up(stored: Inventory, name: Str) -> Bool {
  any Storage.look_up(_, asked) returned size { asked == name and stored.sizes.get(name) == size }
}

// A page of the listing showed this name with this size.
spec fn is_listed(name: Str, size: Int) -> Bool {
  any web.Client.get_json<Page>(_, _) returned page {
    any row in page.files { row.name == name and row.size == size }
  }
}

// Only a lookup can show that storage lacks a file, and only storage's word that it has it.
spec fn is_checked(stored: Inventory, file: File) -> Bool {
  is_looked_up(stored, file.name)
    or (stored.sizes.get(file.name) == file.size and is_listed(file.name, file.size))
}

pub spec fn has_checked(stored: Inventory, of: Database) -> Bool {
  every file in database.files_of(of.backups, of.segments) { is_checked(stored, file) }
}

// Each backup is known by its lookup, and `with_log`, so is each segment.
pub spec fn has_confirmed(stored: Inventory, of: Database, with_log: Bool) -> Bool {
  (every backup in of.backups { is_looked_up(stored, backup.file.name) })
    and if with_log {
      every segment in of.segments { is_looked_up(stored, segment.file.name) }
    }
}

pub spec fn is_listing_unread() -> Bool { Storage.list never called }

// Finds out which of these files storage holds. The listing may lag, so any file that it leaves
// out, or shows with another size, is then looked up by name. Those in `to_confirm` are looked up
// whatever it shows.
pub fn Storage.take_inventory(self, files: [File], to_confirm: [File] = []) -> Inventory {
  proved require every file in to_confirm { files.has(file) }
  claim if succeeds {
    (every file in files { is_checked(result, file) })
      and every file in to_confirm { is_looked_up(result, file.name) }
  }

  var stored = @list(files)
  missing = files.filter(file => not stored.has_size_of(file))
  @recheck(edit stored, missing + to_confirm.filter(file => stored.has_size_of(file)))
  stored
}

// Finds out which of these files storage holds by a lookup of each, so the listing isn't needed.
pub fn Storage.look_up_all(self, files: [File]) -> Inventory {
  claim if succeeds {
    every file in files { is_looked_up(result, file.name) }
  }

  var stored = Inventory()
  @recheck(edit stored, files)
  stored
}

// Replaces what's known of these files with what a lookup of each says now.
pub fn Storage.recheck(self, edit stored: Inventory, files: [File]) {
  claim if succeeds {
    every file in files { is_looked_up(stored, file.name) }
  }

  claim every name: Text {
    stored.sizes.get(name) == (old stored).sizes.get(name) or is_looked_up(stored, name)
  }

  claim every name: Text {
    stored.sizes.get(name) == (old stored).sizes.get(name)
      or any file in files { file.name == name }
  }

  sizes = tasks.map(files, max_tasks: lookups_at_once, file => @look_up(file.name))
  prove every index, file in files {
    any Storage.look_up(_, asked) returned size { asked == file.name and size == sizes[index] }
  }

  for index, file in files {
    invariant every at in 0..index { is_looked_up(stored, files[at].name) }

    stored.record(file.name, sizes[index])
  }
}

// The name goes in the query, since a path can't carry one such as "a/../b".
fn Storage.look_up(self, name: Str) -> ByteCount? {
  claim if succeeds and result is some(size) {
    any web.Client.get_json<FileRow>(_, _) returned row { row.name == name and row.size == size }
  }

  // No other failure is taken for a missing file.
  claim if succeeds and result is none {
    any web.Client.get_json<FileRow>(_, _) failed e { e.code == "404" }
  }

  row = @get<FileRow>("/file?name={name}") catch error.Error { code: "404", .. } { return none }

  if row.name != name { fail error.new(502, "a lookup answered for another file") }
  row.size
}

// Reads every page of the listing, and keeps what it says about these files.
fn Storage.list(self, files: [File]) -> Inventory {
  claim if succeeds {
    every name, size in result.sizes { is_listed(name, size) }
  }

  var stored = Inventory()
  prefix = common_folder(files) else return stored
  var wanted = Set<Str>()
  for file in files { wanted.add(file.name) }

  first_page: Url = "/files?prefix={prefix}"
  var token: Text? = none, used_tokens = Set<Text>()
  loop {
    page = @get<Page>(first_page.add_query_param("page", token))
    for row in page.files {
      if wanted.has(row.name) { stored.record(row.name, row.size) }
    }

    // A page may be empty without being the last.
    next = page.next_page else return stored
    if next.is_empty() { return stored }
    if not used_tokens.add(next) { fail error.new(502, "the listing goes round in a circle") }
    token = next
  }
}

// Returns the deepest folder that has all these files, such as "acme/orders/", or "" for the top.
// Returns none if there are no files.
fn common_folder(files: [File]) -> Str? {
  var folder = folder_of((try files.first()).name)
  for file in files {
    while not file.name.starts_with(folder) { folder = folder_of(folder[..folder.size - 1]) }
  }

  folder
}

fn folder_of(name: Str) -> Str {
  if name.find_last('/') is some(slash) { name[..slash + 1] } else { "" }
}
