// The calls to the backup server, and how they're made over HTTP. Each is tried only once here.
import json { Json }
import multipart
import rate_limit
import streams
import system
import tasks
import web
import ./manifest { Hash, Manifest, Unchecked }

pub data Upload { hash: Hash, bytes: List<u8> }

// The calls that a backup makes.
pub port BackupApi {
  find_held(hashes: [Hash]) within forever -> held(List<Hash>) | failed(Failure)
  upload(batch: [Upload]) within forever -> stored(List<Hash>) | failed(Failure)
  post_manifest(manifest: Manifest) within forever -> saved | failed(Failure)
}

// The calls that a restore makes, which only read. Their replies haven't been checked.
pub port RestoreApi {
  list_paths(after: Str) within forever -> paths(List<Text>) | failed(Failure)
  get_manifest(path: Str) within forever -> manifest(Unchecked) | failed(Failure)

  // `size` is that of all the chunks together.
  get_chunks(hashes: [Hash], size: Size) within forever -> bytes(List<u8>) | failed(Failure)
}

pub type Failure =
  | busy               // The server did nothing, and asked for a wait.
  | interrupted(Text)  // The call may or may not have been carried out, and may work next time.
  | rejected(status: u16)
  | unusable(Text)  // No call can work, as when the server's certificate isn't trusted.

pub fn Failure.is_temporary(self) -> Bool { self is :busy | :interrupted(_) }

pub fn Failure.reason(self) -> Text {
  match self {
    :busy => "the server is too busy"
    :interrupted(reason) | :unusable(reason) => reason
    :rejected(status) => "the server responded with status {status}"
  }
}

pub fn no_answer() -> Failure { :interrupted("the server didn't answer") }

// Requests in a minute.
pub type Rate = Int where 1 <= it <= 60_000

pub fn request_interval(rate: Rate) -> Duration {
  // It's the shortest gap at which `rate` requests take a whole minute.
  claim (result - 1us) * rate < 1m <= result * rate

  1us * 60_000_000.ceil_div(rate)
}

// How long the link may make no progress. A call that keeps moving can take any time.
const stall_limit = 2m

pub type HttpServer {
  api: web.Client,
  interval: Duration,
  next_turn: MonotonicTime = MonotonicTime.distant_past(),  // No request begins before this.
}

pub fn HttpServer.new(url: Url, auth: web.Auth?, rate: Rate) -> HttpServer {
  // Requests are spaced evenly, so that they also fit a server that counts them by the second.
  interval = request_interval(rate)
  max_rate = rate_limit.WindowLimit { n: 1, per: interval }  // This also obeys Retry-After.

  // This raises a TLS handshake's limit from 10 s to 25 s, which is the most that it can be given.
  network = web.Network { connect_timeout: stall_limit }
  api = web.Client { site: web.site(url), auth, timeout: stall_limit, max_rate, network }
  HttpServer { api, interval }
}

data Query is Json { hashes: List<Hash> }
data Held is Json { held: List<Hash> }
data Stored is Json { stored: List<Hash> }
data Saved is Json { saved: Text }

pub HttpServer is BackupApi {
  fn find_held(edit self, hashes: [Hash]) -> BackupApi.find_held {
    query = json.encode(Query { hashes: copy hashes })
    reply = @post<Held>("/chunks/query", "application/json", query) catch e { return :failed(e) }
    :held(reply.held)
  }

  fn upload(edit self, batch: [Upload]) -> BackupApi.upload {
    names = batch.map(upload => "{upload.hash}")
    var parts = List<multipart.Part>()
    for index, upload in batch {
      parts.push(:file("chunk", names[index], "application/octet-stream", upload.bytes))
    }

    form = multipart.encode(parts) catch _ { panic("a hash in hex is a valid file name") }
    reply = @post<Stored>("/chunks", form.content_type, form.body) catch e { return :failed(e) }
    :stored(reply.stored)
  }

  fn post_manifest(edit self, manifest: Manifest) -> BackupApi.post_manifest {
    body = json.encode(manifest)
    reply = @post<Saved>("/manifests", "application/json", body) catch e { return :failed(e) }

    // A 200 isn't enough, since a hotel's sign-in page sends that too.
    if reply.saved != manifest.path {
      return :failed(:interrupted("the server named another file"))
    }

    :saved
  }
}

data PageRequest is Json { after: Text }
data Page is Json { paths: List<Text> }
data ManifestRequest is Json { path: Text }

pub HttpServer is RestoreApi {
  fn list_paths(edit self, after: Str) -> RestoreApi.list_paths {
    request = json.encode(PageRequest { after })
    reply = @download<Page>("/manifests/list", request) catch e { return :failed(e) }
    :paths(reply.paths)
  }

  fn get_manifest(edit self, path: Str) -> RestoreApi.get_manifest {
    request = json.encode(ManifestRequest { path })
    :manifest(@download<Unchecked>("/manifests/get", request) catch e { return :failed(e) })
  }

  fn get_chunks(edit self, hashes: [Hash], size: Size) -> RestoreApi.get_chunks {
    query = json.encode(Query { hashes: copy hashes })
    response = @send("/chunks/get", "application/json", query, size) catch e { return :failed(e) }
    if response.truncated { return :failed(unreadable()) }
    :bytes(response.body)
  }
}

const max_reply_size = 16 << 20

fn HttpServer.post<T: Json + Owned>(edit self, path: Url, content_type: Str, body: [u8]) -> T {
  parse<T>(@send(path, content_type, body, max_reply_size))
}

// A manifest grows with its file, so any limit would keep some backup from being restored.
fn HttpServer.download<T: Json + Owned>(edit self, path: Url, request: Str) -> T {
  parse<T>(@send(path, "application/json", request, system.no_limit))
}

fn parse<T: Json + Owned>(response: web.Response) -> T {
  response.parse_json<T>() catch _ { fail unreadable() }
}

fn unreadable() -> Failure { :interrupted("the server's reply can't be read") }

// This uses the client's `upload` for every call, because its `send` would limit the time for the
// whole body.
fn HttpServer.send(
  edit self,
  path: Url,
  content_type: Str,
  body: [u8],
  max_body: Int,
) -> web.Response {
  request = web.Request {
    method: "POST",
    headers: [("content-type", content_type)],
    max_body,
    truncate_body: true,  // A refusal and its Retry-After count even if its body breaks off.
  }

  // `max_rate` counts from a request's start, but a slow link may deliver it at any time until it
  // ends. Only a wait from its end keeps the next one from arriving right behind it.
  _ = tasks.sleep(max(@next_turn - Clock.monotonic(), 0s))
  sent = @api.upload(path, request, body.size, (edit at) => streams.next_from(body, edit at))
  @next_turn = Clock.monotonic() + @interval

  :response(response) = sent else fail failure_without_response(sent)
  if not response.ok() { fail failure_for_status(response.status) }
  response
}

fn failure_without_response(sent: web.SendResult) -> Failure {
  match sent {
    :not_sent(cause) if cause.is_lasting() => :unusable(sent.describe())
    :invalid(_) => :unusable(sent.describe())
    else => :interrupted(sent.describe())
  }
}

fn failure_for_status(status: u16) -> Failure {
  match status {
    429 => :busy
    408 | 500..=599 => :interrupted(Failure.rejected(status).reason())
    else => :rejected(status)
  }
}
