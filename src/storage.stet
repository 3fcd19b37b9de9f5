// Asks the storage server what it holds. Every failure to get an answer is passed on, so that it's
// never mistaken for a missing file.
part patience

import backoff
import error
import json { Json }
import settings
import tasks
import web { Http }
import ./database { ByteCount, Database, File }
import ./inventory { Inventory }

pub const lookups_at_once = 8

pub type Storage { api: web.Client }

pub fn configured() -> Storage {
  url = settings.url("STORAGE_URL") else fail error.bad_request("STORAGE_URL isn't set")
  auth: web.Auth? = if settings.has("STORAGE_TOKEN") {
    web.bearer_from_env("STORAGE_TOKEN", url)
  } else {
    none
  }

  // Every call only reads, so any that may do better another time is repeated.
  retry = web.Retry {
    max_attempts: 5,
    statuses: [408, 429, 500, 502, 503, 504],
    first_delay: 500ms,

    // A budget would end a long run at a call's first failure. Retries can't add to the load here,
    // since only a few calls are made at once, and the first to use up its tries ends the run.
    budget: false,
  }

  Storage { api: web.Client { site: web.site(url), auth, timeout: 30s, retry } }
}

fn Storage.get<T: Json + Owned>(self, path: Url) -> T {
  with Http = Patient {} { @api.get_json<T>(path) }
}

data FileRow is Json { name: Text, size: ByteCount }

data Page is Json { files: List<FileRow>, next_page: Text? }

// A lookup of this name said what the inventory has for it.
pub spec fn is_looked_up(stored: Inventory, name: Str) -> Bool {
  any Storage.look_up(_, asked) returned size { asked == name and stored.sizes.get(name) == size }
}

// A page of the listing showed this name with this size.
spec fn is_listed(name: Str, size: Int) -> Bool {
  any web.Client.get_json<Page>(_, _) returned page {
    any row in page.files { row.name == name and row.size == size }
  }
}

pub spec fn is_from_listing(listed: Inventory) -> Bool {
  every name, size in listed.sizes { is_listed(name, size) }
}

// Only a lookup can show that storage lacks a file, and only storage's word that it has it.
pub spec fn has_spoken_of(stored: Inventory, file: File) -> Bool {
  is_looked_up(stored, file.name)
    or (stored.sizes.get(file.name) == file.size and is_listed(file.name, file.size))
}

pub spec fn has_spoken_of_all(stored: Inventory, of: Database) -> Bool {
  every file in database.files_of(of.backups, of.segments) { has_spoken_of(stored, file) }
}

// Each file has its row's size, unless a lookup said otherwise.
pub spec fn has_confirmed_losses(stored: Inventory, of: Database) -> Bool {
  every file in database.files_of(of.backups, of.segments) {
    stored.sizes.get(file.name) == file.size or is_looked_up(stored, file.name)
  }
}

// Each backup is known by its lookup, and `with_log`, so is each segment.
pub spec fn has_confirmed(stored: Inventory, of: Database, with_log: Bool) -> Bool {
  (every backup in of.backups { is_looked_up(stored, backup.file.name) })
    and if with_log {
      every segment in of.segments { is_looked_up(stored, segment.file.name) }
    }
}

pub spec fn is_listing_unread() -> Bool { Storage.read_pages never called }

// Finds out which of these files storage holds. The listing may lag, so any file that it leaves
// out, or shows with another size, is then looked up by name. Those in `to_confirm` are looked up
// whatever it shows.
pub fn Storage.take_inventory(self, files: [File], to_confirm: [File]) -> Inventory {
  proved require every file in to_confirm { files.has(file) }
  claim if succeeds {
    (every file in files { has_spoken_of(result, file) })
      and every file in to_confirm { is_looked_up(result, file.name) }
  }

  var stored = @list(files)
  missing = files.filter(file => not stored.has_size_of(file))
  @recheck(edit stored, missing + to_confirm.filter(file => stored.has_size_of(file)))
  stored
}

// Finds out which of these files storage holds by a lookup of each, so the listing isn't needed.
pub fn Storage.look_up_all(self, files: [File]) -> Inventory {
  claim if succeeds {
    every file in files { is_looked_up(result, file.name) }
  }

  var stored = Inventory()
  @recheck(edit stored, files)
  stored
}

// Replaces what's known of these files with what a lookup of each says now.
pub fn Storage.recheck(self, edit stored: Inventory, files: [File]) {
  claim if succeeds {
    every file in files { is_looked_up(stored, file.name) }
  }

  claim every name: Text {
    stored.sizes.get(name) == (old stored).sizes.get(name) or is_looked_up(stored, name)
  }

  claim every name: Text {
    stored.sizes.get(name) == (old stored).sizes.get(name)
      or any file in files { file.name == name }
  }

  // Databases may share a file, and one lookup serves them all.
  names = Set.of(files.map(file => file.name[..])).keys()
  sizes = tasks.map(names, max_tasks: lookups_at_once, name => @look_up(name))
  prove every index, name in names {
    any Storage.look_up(_, asked) returned size { asked == name and size == sizes[index] }
  }

  for index, name in names {
    invariant every at in 0..index { is_looked_up(stored, names[at]) }

    stored.record(name, sizes[index])
  }
}

// The name goes in the query, since a path can't carry one such as "a/../b".
fn Storage.look_up(self, name: Str) -> ByteCount? {
  claim if succeeds and result is some(size) {
    any web.Client.get_json<FileRow>(_, _) returned row { row.name == name and row.size == size }
  }

  // No other failure is taken for a missing file.
  claim if succeeds and result is none {
    any web.Client.get_json<FileRow>(_, _) failed e { e.code == "404" }
  }

  row = @get<FileRow>("/file?name={name}") catch error.Error { code: "404", .. } { return none }

  if row.name != name { fail error.new(502, "a lookup answered for another file") }
  row.size
}

// Reads every page of the listing, and keeps what it says about these files.
fn Storage.list(self, files: [File]) -> Inventory {
  claim if succeeds { is_from_listing(result) }

  var listed = Inventory()
  folder = common_folder(files) else return listed
  _ = @read_pages(folder, files, edit listed, may_give_up: false)
  listed
}

// Reads only as much of the listing as is quicker than looking these files up. Where they're among
// too many others, it parts them by their names' next character, and tries each longer prefix.
pub fn Storage.skim(self, files: [File]) -> Inventory {
  proved require files.all_distinct(file => file.name)
  claim if succeeds { is_from_listing(result) }

  var listed = Inventory(), groups: List<List<File>> = [files]
  while groups.pop() is some(group) {
    prefix = common_prefix(group) else continue
    if @read_pages(prefix, group, edit listed, may_give_up: true) { continue }

    unseen = group.filter(file => not listed.sizes.has(file.name))
    for _, smaller in unseen.group_by(file => file.name[prefix.size..].chars.first()) {
      if smaller.size > lookups_at_once { groups.push(smaller) }
    }
  }

  listed
}

// Notes what the listing under `prefix` says about these files, and says whether it read it all.
fn Storage.read_pages(
  self,
  prefix: Str,
  files: [File],
  edit listed: Inventory,
  may_give_up: Bool,
) -> Bool {
  claim every name, size in listed.sizes {
    (old listed).sizes.get(name) == size or is_listed(name, size)
  }

  var wanted = Set<Str>()
  for file in files { wanted.add(file.name) }

  first_page: Url = "/files?prefix={prefix}"
  var token: Text? = none, used_tokens = Set<Text>()
  loop {
    page = @get<Page>(first_page.add_query_param("page", token))
    for row in page.files {
      if wanted.has(row.name) { listed.record(row.name, row.size) }
    }

    // A page may be empty without being the last.
    next = page.next_page else return true
    if next.is_empty() { return true }
    if not used_tokens.add(next) { fail error.new(502, "the listing goes round in a circle") }
    if may_give_up and page.is_crowded(wanted) { return false }
    token = next
  }
}

// The page has mostly other files, and tells less than one round of lookups would.
fn Page.is_crowded(self, wanted: Set<Str>) -> Bool {
  found = @files.count(row => wanted.has(row.name))
  found < lookups_at_once and found < @files.size - found
}

// Returns what all these files' names begin with, or none if there are no files.
fn common_prefix(files: [File]) -> Str? {
  var prefix = (try files.first()).name[..]
  for file in files { prefix = prefix.common_prefix(file.name) }
  prefix
}

// Returns the deepest folder that has all these files, such as "acme/orders/", or "" for the top.
fn common_folder(files: [File]) -> Str? {
  prefix = try common_prefix(files)
  if prefix.find_last('/') is some(slash) { prefix[..slash + 1] } else { "" }
}
