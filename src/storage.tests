const empty_page = `{"files": []}`

fn files_named(names: [Str]) -> List<File> { names.map(name => File { name, size: 5 }) }

// Takes an inventory from a server that gives these replies. Returns the files that it holds, and
// the addresses that were asked for.
fn ask(names: [Str], replies: [(u16, Str)]) -> (List<Text>, List<Text>) {
  var http = web.FakeHttp { replies: replies.map(((status, body)) => web.reply(status, body)) }
  server = Storage { api: web.Client { site: web.site("https://s.example") } }
  files = files_named(names)
  stored = with Http = edit http { server.list_and_look_up(files, to_confirm: []) }
  held = files.filter(file => stored.holds(file)).map(file => file.name)
  (held, http.sent.map(request => "{request.url}".trim_prefix("https://s.example")))
}

test "the listing is narrowed to the folder that has all the files" {
  expect common_folder([]) is none
  expect common_folder(files_named(["a/b/c"])) == "a/b/"
  expect common_folder(files_named(["a/b/c", "a/bb/c", "a/b/d"])) == "a/"
  expect common_folder(files_named(["é/a", "è/a"])) == ""
  expect common_folder(files_named(["a/b", "c"])) == ""
}

test "every page is read, even after an empty one" {
  (held, asked) = ask(
    ["a", "b"],
    [
      (200, `{"files": [{"name": "a", "size": 5}, {"name": "x", "size": 1}], "next_page": "1&"}`),
      (200, `{"files": [], "next_page": "2"}`),
      (200, `{"files": [{"name": "b", "size": 5}], "next_page": ""}`),
    ],
  )
  expect held == ["a", "b"]
  expect asked == ["/files?prefix=", "/files?prefix=&page=1%26", "/files?prefix=&page=2"]
}

test "a lookup overrules a listing that lacks a file, or has the wrong size" {
  listing = each(empty_page, `{"files": [{"name": "d/a", "size": 4}]}`)
  (held, asked) = ask(["d/a"], [(200, listing), (200, `{"name": "d/a", "size": 5}`)])
  expect held == ["d/a"] and asked == ["/files?prefix=d%2F", "/file?name=d%2Fa"]

  expect ask(["d/a"], [(200, listing), (404, "")]).0 == []
  expect ask(["d/a"], [(200, listing), (200, `{"name": "d/a", "size": 6}`)]).0 == []
}

test "a lookup that isn't answered properly fails the inventory" {
  reply: (u16, Str) = each(
    (403, ""),
    (500, ""),
    (200, "<html>"),
    (200, `{"name": "b", "size": 5}`),
    (200, `{"name": "a", "size": -1}`),
  )
  expect ask(["a"], [(200, empty_page), reply]) fails _
}

test "a listing that's absent, or never ends, fails the inventory" {
  expect ask(["a"], [(404, "")]) fails error.Error { code: "404", .. }
  expect ask(["a"], [(200, `{}`), (404, "")]) fails _

  page = `{"files": [], "next_page": "again"}`
  expect ask(["a"], [(200, page), (200, page)]) fails error.Error { status: 502, .. }
}

test "any name can be looked up" (generated: Text) {
  name = each(generated[..], "a/../b", "a\\b#c?d&e", "a\u{0}", "%00", "a b+é")
  asked = ask([name], [(200, empty_page), (404, "")]).1
  expect asked[1].trim_prefix("/file?name=").percent_decode() == name
}

// Skims a server that gives these pages, and returns the addresses that were asked for.
fn skimmed(names: [Text], pages: [Str]) -> List<Text> {
  var http = web.FakeHttp { replies: pages.map(body => web.reply(200, body)) }
  server = Storage { api: web.Client { site: web.site("https://s.example") } }
  files = Set.of(names).map(name => File { name, size: 5 })
  _ = with Http = edit http { server.skim(files) }
  http.sent.map(request => "{request.url}".trim_prefix("https://s.example/files?"))
}

test "a skim goes on past an empty page or its own files, and narrows at a page of others" {
  names: List<Text> = List.filled_by(9, i => "d/log/{i}") + ["d/full/1", "d/full/2"]
  pages: [Str] = [
    `{"files": [], "next_page": "1"}`,
    `{"files": [{"name": "d/full/1", "size": 5}], "next_page": "2"}`,
    `{"files": [{"name": "d/full/1x", "size": 5}], "next_page": "3"}`,
    empty_page,
  ]
  expect skimmed(names, pages)
    == ["prefix=d%2F", "prefix=d%2F&page=1", "prefix=d%2F&page=2", "prefix=d%2Flog%2F"]
  expect skimmed([], []).is_empty()
}
