// These tests run the real main on a simulated network and clock.
import server/scenarios { checkpoint, run_command, send_sigterm, write_bytes, write_file }

with scenarios

// The segments of "tiny" are 25 or 50 bytes, so that a test can spell them out.
const lessons = """
  [
    \{"name": "tiny", "duration_ms": 500, "segment_ms": 200, "safety_ms": 300, "kbps": [1, 2]},
    \{"name": "intro", "duration_ms": 60000, "segment_ms": 2000, "kbps": [40, 400, 1600]}
  ]
  """

fn with_server(scenario: fn()) {
  scenarios.run(
    main,
    settings: ["--listen", "127.0.0.1:8090", "--catalog", "lessons.json"],
    files: [("lessons.json", lessons)],
    scenario,
  )
}

// Sends text on the named connection, which stays open, and returns what arrives in 100 ms.
fn send(connection: Str, text: Str) -> Text {
  write_bytes(connection, text, 100ms).bytes().utf8_lossy()
}

// Like `send`, for text after which the server has to close the connection.
fn send_last(connection: Str, text: Str) -> Text {
  reply = write_bytes(connection, text, 1s)
  expect reply.is_closed()
  reply.bytes().utf8_lossy()
}

test "the lessons are listed" {
  with_server(() => {
    expect send("ann", "list\n").lines()
      == ["lesson tiny 500 200 300 1,2", "lesson intro 60000 2000 4000 40,400,1600", "listed"]
  })
}

test "a bad line closes the connection" {
  line = each("dance", "", "list all", "x".repeat(300))
  with_server(() => {
    expect send_last("ann", "{line}\nlist\n") == "error bad-command\n"
  })
}

test "the server doesn't start with a bad catalog" {
  (catalog, complaint) = each(
    (lessons.replace("intro", "tiny"), "two lessons are named"),
    (lessons.replace("intro", "two words"), "must be 1 to 64"),
    (lessons.replace("[1, 2]", "[2, 2]"), "rising order"),
    (lessons.replace("[1, 2]", "[]"), "rising order"),
    (lessons.replace(": 200,", ": 0,"), "segment_ms"),
  )

  scenarios.run(main, autostart: false, () => {
    write_file("bad.json", catalog)
    outcome = run_command("--listen 127.0.0.1:8090 --catalog bad.json")
    expect outcome.exit_code == 2
    expect outcome.stderr.contains(complaint)
  })
}

test "a shutdown doesn't wait for an idle player" {
  with_server(() => {
    _ = send("ann", "list\n")
    since = checkpoint()
    send_sigterm()
    expect since.exit_codes() == [0]
    expect checkpoint().at - since.at < 1000
  })
}
