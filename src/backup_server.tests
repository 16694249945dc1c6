with Http = web.FakeHttp {}

fn new_server() -> HttpServer { HttpServer.new("https://backup.example/ann", none, 600) }

test "a query lists hashes, and the reply says which are held" {
  (a, b) = (Hash.of("a"), Hash.of("b"))
  Http.replies = [web.reply(200, "\{\"held\": [\"{b}\"]}")]
  with BackupApi = new_server() { expect BackupApi.find_held([a, b]) == :held([b]) }

  expect Http.sent[0].url == "https://backup.example/ann/chunks/query"
  expect Http.sent[0].header("content-type") == "application/json"
  expect Http.sent[0].body == "\{\"hashes\":[\"{a}\",\"{b}\"]}".bytes
}

test "a batch is a form with a file for each chunk, named by its hash" {
  contents: List<List<u8>> = [[0, 255, '\r', '\n', '-', '-'], [7]]
  batch = contents.map(bytes => Upload { hash: Hash.of(bytes), bytes })
  Http.replies = [web.reply(200, "\{\"stored\": [\"{batch[0].hash}\"]}")]
  with BackupApi = new_server() { expect BackupApi.upload(batch) == :stored([batch[0].hash]) }

  form = multipart.read_with_files(Http.sent[0].header("content-type"), Http.sent[0].body)
  expect form.files.map(file => file.content) == contents
  expect form.files.all(file => file.header.field_name == "chunk")
  expect form.files.all(file => file.header.client_file_name == "{Hash.of(file.content)}")
}

fn post_empty_file(reply: web.SendResult) -> BackupApi.post_manifest {
  Http.replies = [reply]
  with BackupApi = new_server() {
    BackupApi.post_manifest(Manifest { path: "a", size: 0, chunks: [] })
  }
}

test "a manifest is saved only if the server says so" {
  expect post_empty_file(web.reply(201, `{"saved": "a"}`)) == :saved
  expect post_empty_file(web.reply(200, each("<html>Sign in</html>", "\{}", `{"saved": "b"}`)))
    is :failed(:interrupted(_))
}

test "failures that may pass are told from those that won't" {
  expect post_empty_file(web.reply(429)) is :failed(:busy)
  expect post_empty_file(web.reply(each(408, 500, 503, 504, 599))) is :failed(:interrupted(_))
  expect post_empty_file(each(:timed_out, :not_sent(:peer_closed))) is :failed(:interrupted(_))
  expect post_empty_file(web.reply(each(302, 401, 409))) is :failed(:rejected(_))
  expect post_empty_file(:not_sent(:tls_mismatch)) is :failed(:unusable(_))
}

test "a page of the list is asked for by the path before it" {
  Http.replies = [web.reply(200, `{"paths": ["b", "c/d"]}`)]
  with RestoreApi = new_server() { expect RestoreApi.list_paths("a") == :paths(["b", "c/d"]) }

  expect Http.sent[0].url == "https://backup.example/ann/manifests/list"
  expect Http.sent[0].body == `{"after":"a"}`.bytes
}

test "a reply with no list isn't taken for the end of one" {
  Http.replies = [web.reply(200, each("<html>Sign in</html>", "", "\{}", `{"paths": null}`))]
  with RestoreApi = new_server() { expect RestoreApi.list_paths("") is :failed(:interrupted(_)) }
}

test "a manifest is asked for by its path, and may be of any length" {
  padding = " ".repeat(each(0, 17 << 20))
  Http.replies = [web.reply(200, `{"path": "a", "size": -1, "chunks": []}` + padding)]
  with RestoreApi = new_server() {
    expect RestoreApi.get_manifest("a") == :manifest(Unchecked { path: "a", size: -1, chunks: [] })
  }

  expect Http.sent[0].url == "https://backup.example/ann/manifests/get"
  expect Http.sent[0].body == `{"path":"a"}`.bytes
}

test "chunks come back as bytes, and no more than were expected" {
  (a, b) = (Hash.of("a"), Hash.of("b"))
  Http.replies = [web.reply(200, "ab"), web.reply(200, "abc"), web.reply(404, "no such chunk")]
  with RestoreApi = new_server() {
    expect RestoreApi.get_chunks([a, b], 2) == :bytes(['a', 'b'])
    expect RestoreApi.get_chunks([a, b], 2) is :failed(:interrupted(_))
    expect RestoreApi.get_chunks([a, b], 2) == :failed(:rejected(404))
  }

  expect Http.sent[0].url == "https://backup.example/ann/chunks/get"
  expect Http.sent[0].body == "\{\"hashes\":[\"{a}\",\"{b}\"]}".bytes
}
