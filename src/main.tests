// These tests run the real main on a simulated network, disk and clock.
import tasks
import server/scenarios {
  checkpoint, power_loss, send_sigterm, start, write_bytes, write_bytes_until,
}

with scenarios

fn with_server(scenario: fn()) {
  scenarios.run(main, settings: ["--listen", "127.0.0.1:8090"], scenario)
}

// Signs in on the named connection, which stays open, and returns all that the server said.
fn sign_in_on(connection: Str, name: Str, password: Str = "limestone-9") -> Text {
  lines = "{name}\r\n{password}\r\n"
  reply = write_bytes_until(connection, lines, 5s, said => said.contains("Welcome"))
  reply.bytes().utf8_lossy()
}

// Sends commands that are separated by commas, and returns the reply to the last, on one line.
fn send(connection: Str, script: Str) -> Text {
  var reply = ""
  for command in script.split(',') {
    reply = write_bytes(connection, "{command}\n", 2s).bytes().utf8_lossy()
  }

  reply.replace("\n", " ").trim()
}

test "a name belongs to whoever chose its password, even after a power failure" {
  with_server(() => {
    expect sign_in_on("first", "ann").contains("Welcome, Ann.")
    power_loss()
    start([])
    expect sign_in_on("thief", "ANN", "sandstone-9").ends_with("That isn't Ann's password.\n")
    expect sign_in_on("second", "Ann").contains("Welcome, Ann.")
  })
}

test "a bad name or a weak password is turned away" {
  with_server(() => {
    reply = write_bytes("stranger", "EHLO there\n", 1s)
    expect reply.bytes().contains("A name is 2 to 16") and reply.is_closed()
    expect sign_in_on("ann", "ann", "short").contains("A password needs 8")
  })
}

test "when two players choose one name at once, only one gets it" {
  with_server(() => {
    replies = simulate(only: [], () => {
      tasks.map_index(2, i => sign_in_on("client-{i}", "ann", "limestone-{i}"))
    })

    expect replies.count(reply => reply.contains("Welcome")) == 1
  })
}

test "a shutdown doesn't wait for an idle player" {
  with_server(() => {
    _ = sign_in_on("ann", "ann")
    since = checkpoint()
    send_sigterm()
    expect since.exit_codes() == [0]
    expect checkpoint().at - since.at < 1000
  })
}

test "a player dives, mistypes, returns and quits" {
  with_server(() => {
    _ = sign_in_on("ann", "ann")
    expect send("ann", "dive, e").starts_with(
      "You glide 15 m east. This place isn't on your slate. You sketch it in as the Porch. == The Porch =="
    )
    expect send("ann", "xyzzy").starts_with("That isn't a command.")
    expect send("ann", "surface").starts_with("There's rock overhead.")
    expect send("ann", "w, surface").starts_with("You break the surface.")
    expect write_bytes("ann", "quit\n", 1s).is_closed()
  })
}

test "when two divers bridge one gap at once, only one spends the cord" {
  with_server(() => {
    for name in ["ann", "bo"] {
      _ = sign_in_on(name, name)
      _ = send(name, "dive, e, s")
    }

    replies =
      simulate(only: [], () => tasks.map(["ann", "bo"], name => send(name, "bridge e, look")))
    expect replies.count(reply => reply.contains("cord 95 m left, 25 tied")) == 1
    expect replies.count(reply => reply.contains("cord 120 m left, 0 tied")) == 1
  })
}
