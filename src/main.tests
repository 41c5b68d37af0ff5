// These tests run the real main on a simulated network and clock.
import server/scenarios { write_bytes }

fn with_server(scenario: fn()) {
  scenarios.run(main, settings: ["--listen", "127.0.0.1:8090"], scenario)
}

// Sends text on the named connection, which stays open, and returns what arrives within a second.
fn send(connection: Str, text: Str) -> Text {
  write_bytes(connection, text, 1s).bytes().utf8_lossy()
}

test "a call with impossible terms is refused, and the connection stays open" with scenarios {
  with_server(() => {
    expect send("a", "seek p target=0 start=5 low=0 high=1\n") == "refused p start_outside_limits\n"
    expect send("a", "seek p target=0 start=1 low=0 high=1\n") == "accepted p\n"
  })
}

test "a bad line closes the connection" with scenarios {
  with_server(() => {
    reply = write_bytes("a", "hello\nseek p target=0 start=1 low=0 high=1\n", 1s)
    expect reply.bytes() == "bye bad_line\n"
    expect reply.is_closed()
  })
}
