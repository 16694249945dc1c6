// The fake server. It's written from README.md's API, and shares no code or types with the program.
import codec
import error
import json
import multipart
import sha256
import server/scenarios { FakeResponse, PeerRequest, Peers }

with scenarios
with Peers = Vault {}

pub shared type Vault {
  pub chunks: Map<Text, List<u8>> = Map(),
  pub files: Map<Text, List<u8>> = Map(),  // Each manifest's chunks, joined.
  pub uploads: List<Text> = [],            // The hash of each chunk that arrived, with repeats.
  pub arrivals: List<Moment> = [],
  pub early_manifests: Int = 0,
  pub max_upload_bytes: Int? = none,
  // What the nth request gets, in place of its answer.
  pub mishaps: Map<Int, FakeResponse> = Map(),
  pub manifest_mishaps: Map<Text, FakeResponse> = Map(),  // The same, for each manifest of a path.
  pub manifests: Map<Text, Text> = Map(),
  pub downloads: List<List<Text>> = [],  // The hashes in each request for chunks.
}

pub Vault is Peers {
  fn respond(edit self, request: PeerRequest) -> FakeResponse {
    @arrivals.push(request.at)
    if @mishaps.get(@arrivals.size) is some(mishap) { return mishap }
    @answer(request) catch e { panic("the request is malformed: {e}") }
  }
}

fn Vault.answer(edit self, request: PeerRequest) -> FakeResponse fails json.Error | error.Error {
  match request.route {
    ["POST", "chunks", "query"] => @answer_query(json.parse(request.body))
    ["POST", "chunks"] => @store_chunks(request)
    ["POST", "manifests"] => @store_manifest(json.parse(request.body))
    ["POST", "manifests", "list"] => @list_paths(request.text_at("after"))
    ["POST", "manifests", "get"] => @send_manifest(request.text_at("path"))
    ["POST", "chunks", "get"] => @send_chunks(json.parse(request.body))
    else => FakeResponse { status: 404 }
  }
}

fn Vault.answer_query(self, query: json.Doc) -> FakeResponse {
  held = query.at("hashes").decode<List<Text>>().filter(hash => @chunks.has(hash))
  FakeResponse { body: json.object().put("held", held).finish() }
}

fn Vault.store_chunks(edit self, request: PeerRequest) -> FakeResponse fails error.Error {
  body = request.binary_body else copy request.body.bytes
  if @max_upload_bytes is some(limit) and body.size > limit { return FakeResponse { status: 413 } }

  var stored = List<Text>()
  for file in multipart.read_with_files(request.header("content-type"), body).files {
    hash = hash_of(file.content)
    expect hash == file.header.client_file_name
    @chunks[hash] = file.content
    @uploads.push(hash)
    stored.push(hash)
  }

  FakeResponse { body: json.object().put("stored", stored).finish() }
}

fn Vault.store_manifest(edit self, posted: json.Doc) -> FakeResponse fails json.Error {
  path = posted.at("path").text()
  if @manifest_mishaps.get(path) is some(mishap) { return mishap }

  var contents = List<u8>()
  for chunk in posted.at("chunks").items() {
    bytes = @chunks.get(chunk.at("hash").text()) else {
      @early_manifests += 1
      return FakeResponse { status: 409 }
    }

    contents.extend(bytes)
  }

  @files[path] = contents
  @manifests[path] = posted.root().json()
  FakeResponse { body: json.object().put("saved", path).finish() }
}

fn Vault.list_paths(self, after: Str) -> FakeResponse {
  later = @manifests.keys().filter(path => path > after).sorted()
  FakeResponse { body: json.object().put("paths", copy later.first_items(3)).finish() }
}

fn Vault.send_manifest(self, path: Str) -> FakeResponse {
  if @manifest_mishaps.get(path) is some(mishap) { return mishap }
  FakeResponse { body: @manifests.get(path) else return FakeResponse { status: 404 } }
}

fn Vault.send_chunks(edit self, query: json.Doc) -> FakeResponse fails json.Error {
  hashes = query.at("hashes").decode<List<Text>>()
  expect 1 <= hashes.size <= 16
  @downloads.push(hashes)
  if not hashes.all(hash => @chunks.has(hash)) { return FakeResponse { status: 404 } }
  FakeResponse { binary_body: hashes.flat_map(hash => @chunks[hash]) }
}

// ## Filling it, and asking what it has seen

pub fn hash_of(contents: [u8]) -> Text { codec.hex(sha256.sha256(contents)) }

// Gives the server a file of one chunk, under any path.
pub fn plant(path: Str, contents: [u8]) {
  chunk = `{"hash":"` + hash_of(contents) + `","offset":0,"size":` + "{contents.size}}"
  Peers.manifests[path] =
    `{"path":` + json.quote(path) + `,"size":` + "{contents.size}" + `,"chunks":[` + chunk + "]}"
  Peers.chunks[hash_of(contents)] = copy contents
  Peers.files[path] = copy contents
}

pub fn times_asked_for(contents: [u8]) -> Int {
  Peers.downloads.count(hashes => hashes.has(hash_of(contents)))
}

pub fn was_any_asked_for(hashes: [Text]) -> Bool {
  Peers.downloads.any(asked => asked.any(hash => hashes.has(hash)))
}

pub fn chunks_fetched_again() -> Int {
  asked = Peers.downloads.flat_map(hashes => hashes)
  asked.size - Set.of(asked).size
}

pub fn has_no_repeated_upload() -> Bool { Peers.uploads.size == Peers.chunks.size }

pub fn shortest_gap() -> Duration {
  gaps = List.filled_by(Peers.arrivals.size - 1, at => Peers.arrivals[at + 1] - Peers.arrivals[at])
  gaps.min() else panic("there weren't two requests")
}

pub fn expect_ten_tries(tries: [Moment]) {
  expect tries.size == 10
  for at, longest in [1s, 2s, 4s, 8s, 16s, 32s, 1m, 1m, 1m] {
    expect longest / 2 <= tries[at + 1] - tries[at] <= longest + 50ms
  }
}
