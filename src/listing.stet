// Reads storage's listing: all of a folder for a report, or just a skim for a plan.
part of storage

data Page is Json { files: List<FileRow>, next_page: Text? }

// A place in the listing of the names that have one prefix.
type Cursor {
  first_page: Url,
  token: Text? = none,
  used_tokens: Set<Text> = Set(),
  is_at_end: Bool = false,
}

fn Cursor.new(prefix: Str) -> Cursor { Cursor { first_page: "/files?prefix={prefix}" } }

fn Storage.next_page(self, edit cursor: Cursor) -> Page {
  claim if succeeds {
    every row in result.files { is_listed(row.name, row.size) }
  }

  page = @get<Page>(cursor.first_page.add_query_param("page", cursor.token))

  // A page may be empty without being the last.
  if page.next_page is some(token) and not token.is_empty() {
    if not cursor.used_tokens.add(token) {
      fail error.new(502, "the listing goes round in a circle")
    }

    cursor.token = token
  } else {
    cursor.is_at_end = true
  }

  page
}

// Reads every page of these files' folder, and keeps what it says about them.
fn Storage.list(self, files: [File]) -> Inventory {
  claim if succeeds { is_from_listing(result) }

  var listed = Inventory()
  folder = common_folder(files) else return listed
  wanted = names_of(files)
  var cursor = Cursor(folder)
  while not cursor.is_at_end { @next_page(edit cursor).record(wanted, edit listed) }
  listed
}

// Reads only as much of the listing as is quicker than looking these files up. Where they're among
// too many others, it leaves off, and tries longer prefixes for those that it hasn't seen.
pub fn Storage.skim(self, files: [File]) -> Inventory {
  proved require files.all_distinct(file => file.name)
  claim if succeeds { is_from_listing(result) }

  var listed = Inventory(), groups: List<List<File>> = [files]
  while groups.pop() is some(group) {
    prefix = common_prefix(group) else continue
    wanted = names_of(group)
    var cursor = Cursor(prefix)
    while not cursor.is_at_end {
      page = @next_page(edit cursor)
      page.record(wanted, edit listed)
      if page.is_crowded(wanted) { break }
    }

    if cursor.is_at_end { continue }

    unseen = group.filter(file => not listed.sizes.has(file.name))
    for _, smaller in unseen.group_by(file => file.name[prefix.size..].chars.first()) {
      if smaller.size > lookups_at_once { groups.push(smaller) }
    }
  }

  listed
}

// Notes what the page says about the wanted names.
fn Page.record(self, wanted: Set<Str>, edit listed: Inventory) {
  claim every name, size in listed.sizes {
    (old listed).sizes.get(name) == size
      or any row in @files { row.name == name and row.size == size }
  }

  for row in @files {
    if wanted.has(row.name) { listed.record(row.name, row.size) }
  }
}

// The page has mostly other files, and tells less than one round of lookups would.
fn Page.is_crowded(self, wanted: Set<Str>) -> Bool {
  found = @files.count(row => wanted.has(row.name))
  found < lookups_at_once and found < @files.size - found
}

// Returns what all these files' names begin with, or none if there are no files.
fn common_prefix(files: [File]) -> Str? {
  var prefix = (try files.first()).name[..]
  for file in files { prefix = prefix.common_prefix(file.name) }
  prefix
}

// Returns the deepest folder that has all these files, such as "acme/orders/", or "" for the top.
fn common_folder(files: [File]) -> Str? {
  prefix = try common_prefix(files)
  if prefix.find_last('/') is some(slash) { prefix[..slash + 1] } else { "" }
}
