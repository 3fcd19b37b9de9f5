// A storage server for tests, which can lag, fail and limit its rate.
import json
import rate_limit
import server/scenarios { FakeResponse, PeerRequest, Peers }

// How a server counts the calls that it allows.
pub type Allowance =
  | unlimited
  | by_seconds(calls: Int, used: Map<Int, Int>)
  | refilled(rate_limit.BucketLimit, rate_limit.Bucket)

pub fn by_seconds(calls: Int) -> Allowance { :by_seconds(calls, Map()) }

pub fn refilled(calls: Int, burst: Int) -> Allowance {
  limit = rate_limit.BucketLimit { n: calls, per: 1s, burst }
  :refilled(limit, rate_limit.Bucket.full(limit, Clock.monotonic()))
}

fn Allowance.allows_call(edit self) -> Bool {
  match edit self {
    :unlimited => true
    :by_seconds(calls, used) => {
      second = Clock.now().seconds()
      used.increment(second)
      used[second] <= calls
    }
    :refilled(limit, bucket) => bucket.try_take(limit, Clock.monotonic()) is :allowed
  }
}

pub shared type FakeStorage {
  files: Map<Text, Int> = Map(),
  listed: Map<Text, Int> = Map(),  // what the listing shows, which may lag behind `files`
  pub page_size: Size = 4,
  pub delay_ms: Int = 0,
  pub allowance: Allowance = :unlimited,

  // The first tries of each call get these responses, and only a later one is answered.
  pub failures: List<FakeResponse> = [],
  pub tries: Map<Text, Int> = Map(),  // how often each call has been made
  pub looked_up: List<Text> = [],     // the name in each lookup that was answered
}

pub fn FakeStorage.new() -> FakeStorage { FakeStorage {} }

pub FakeStorage is Peers {
  fn respond(edit self, request: PeerRequest) -> FakeResponse {
    if request.header("authorization") != "Bearer placeholder-token" {
      return FakeResponse { status: 401 }
    }

    expect request.route[0] == "GET"  // Storage is never changed.
    call = "{request.route} {request.query}"
    @tries.increment(call)
    if @failures.get(@tries[call] - 1) is some(failure) { return failure }
    if not @allowance.allows_call() { return FakeResponse { status: 429, delay_ms: @delay_ms } }

    if request.query.get("name") is some(name) { @looked_up.push(name) }
    response = match request.route[1..] {
      ["files"] => @page(request.query["prefix"], request.query.get("page") else "")
      ["file"] if @files.get(request.query["name"]) is some(size) => {
        FakeResponse { body: file_json(request.query["name"], size) }
      }
      else => FakeResponse { status: 404 }
    }

    FakeResponse { ..response, delay_ms: @delay_ms }
  }
}

fn file_json(name: Str, size: Int) -> Text {
  json.object().put("name", name).put("size", size).finish()
}

// A page's last name is the token for the next.
fn FakeStorage.page(self, prefix: Str, after: Str) -> FakeResponse {
  names = @listed.keys().filter(name => name.starts_with(prefix) and name > after).sorted()
  rows = names.first_items(@page_size).map(name => file_json(name, @listed[name]))
  next = if names.size > @page_size { names[@page_size - 1][..] } else { "" }
  FakeResponse { body: json.object().raw_list("files", rows).put("next_page", next).finish() }
}

with Peers = FakeStorage {}

pub fn call_count() -> Int { Peers.tries.values().sum() }

// ## What it holds, and what it lists

pub fn store(name: Str, size: Int) {
  Peers.files[name] = size
  Peers.listed[name] = size
}

// The file is gone from both storage and the listing.
pub fn lose(name: Str) {
  Peers.files.swap_remove(name)
  Peers.listed.swap_remove(name)
}

// The file is lost but still listed, so only a lookup shows that it's gone.
pub fn lose_but_keep_listed(name: Str) { Peers.files.swap_remove(name) }

pub fn lose_but_keep_listed_where(is_lost: fn(Str) -> Bool) {
  for name in Peers.files.keys() {
    if is_lost(name) { lose_but_keep_listed(name) }
  }
}

// The file is stored but not yet listed, so only a lookup shows that it's there.
pub fn leave_unlisted(name: Str) { Peers.listed.swap_remove(name) }

pub fn leave_all_unlisted() { Peers.listed.clear() }

// A lookup gives this size, and the listing still gives the old one.
pub fn resize_behind_listing(name: Str, size: Int) { Peers.files[name] = size }

// The listing gives this size, whatever a lookup says.
pub fn show_in_listing(name: Str, size: Int) { Peers.listed[name] = size }

// The listing catches up with what's stored.
pub fn update_listing() { Peers.listed = Peers.files }
