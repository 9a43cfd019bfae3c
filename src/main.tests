// These tests run the real main on a simulated network, disk and clock.
import random
import tasks
import server/scenarios {
  checkpoint, close, host, kill, main_host, power_loss, send_sigterm, set_disk_fault, start, wait,
  write_bytes, write_bytes_until,
}
import ./helpers { cloister_by_bridge, cloister_by_gap, cracked, gave_and_copied, on_one_line }

with scenarios

fn with_server(scenario: fn()) {
  scenarios.run(main, settings: ["--listen", "0.0.0.0:8090"], scenario)
}

// Signs in on the named connection, which stays open, and returns all that the server said.
fn sign_in_on(connection: Str, name: Str, password: Str = "limestone-9") -> Text {
  lines = "{name}\r\n{password}\r\n"
  reply = write_bytes_until(connection, lines, 5s, said => said.contains("Welcome"))
  reply.bytes().utf8_lossy()
}

// Sends commands that are separated by commas, and returns the reply to the last, on one line.
fn send(connection: Str, script: Str) -> Text {
  var reply = ""
  for command in script.split(',') {
    reply = write_bytes(connection, "{command}\n", 2s).bytes().utf8_lossy()
  }

  on_one_line(reply)
}

// Returns what the server has said without being asked.
fn receive(connection: Str) -> Text {
  write_bytes(connection, "", 1s).bytes().utf8_lossy().replace("\n", " ")
}

// Signs a player in on a connection of the same name, and sends their first commands.
fn enter(name: Str, script: Str) {
  _ = sign_in_on(name, name)
  _ = send(name, script)
}

test "a name belongs to whoever chose its password, even after a power failure" {
  with_server(() => {
    expect sign_in_on("first", "ann").contains("Welcome, Ann.")
    power_loss()
    start([])
    expect sign_in_on("thief", "ANN", "sandstone-9").ends_with("That isn't Ann's password.\n")
    expect sign_in_on("second", "Ann").contains("Welcome, Ann.")
  })
}

test "a bad name or a weak password is turned away" {
  with_server(() => {
    reply = write_bytes("stranger", "EHLO there\n", 1s)
    expect reply.bytes().contains("A name is 2 to 16") and reply.is_closed()
    expect sign_in_on("ann", "ann", "short").contains("A password needs 8")
  })
}

test "when two players choose one name at once, only one gets it" {
  with_server(() => {
    replies = simulate(only: [], () => {
      tasks.map_index(2, i => sign_in_on("client-{i}", "ann", "limestone-{i}"))
    })

    expect replies.count(reply => reply.contains("Welcome")) == 1
  })
}

test "a shutdown doesn't wait for an idle player" {
  with_server(() => {
    _ = sign_in_on("ann", "ann")
    since = checkpoint()
    send_sigterm()
    expect since.exit_codes() == [0]
    expect checkpoint().at - since.at < 1000
    expect receive("ann").starts_with("The server is stopping.")
  })
}

test "a player dives, mistypes, returns and quits" {
  with_server(() => {
    _ = sign_in_on("ann", "ann")
    expect send("ann", "dive, e").starts_with(
      "You glide 15 m east. This place isn't on your slate. You sketch it in as the Porch. == The Porch =="
    )
    expect send("ann", "xyzzy").starts_with("That isn't a command.")
    expect send("ann", "surface").starts_with("There's rock overhead.")
    expect send("ann", "w, surface").starts_with("You break the surface.")
    expect write_bytes("ann", "quit\n", 1s).is_closed()
  })
}

// Returns all that the server sends Ann for each command, up to her `quit`.
fn replies_until_quit(commands: [Text]) -> List<Text> {
  var replies = List<Text>()
  with_server(() => {
    _ = sign_in_on("ann", "ann")
    for command in commands {
      reply = write_bytes("ann", "{command}\n", 1s)
      expect reply.is_closed() == (command == "quit")
      replies.push(reply.bytes().utf8_lossy())
    }
  })

  replies
}

test "each other word for a command gets the same reply" {
  replies = replies_until_quit([
    "DIVE", "drop bottle", "feel", "get air", "go e", "w fast", "l", "", "?", "up", "survey",
    "quit",
  ])
  expect replies == replies_until_quit([
    "dive", "leave", "look", "take", "e", "fast w", "look", "look", "help", "surface", "map",
    "quit",
  ])
  expect replies[2].contains("Spare air is clipped to the rock: 1 bottle.")
  expect replies.last() == "Goodbye.\n\n"
}

test "a line of over 256 bytes closes the connection, and the dive goes on" {
  with_server(() => {
    enter("ann", "dive")
    expect send("ann", "x".repeat(256)) == "That isn't a command. Type `help` for the list."

    reply = write_bytes("ann", "x".repeat(257) + "\n", 1s)
    expect reply.bytes().utf8_lossy() == "That line is too long.\n" and reply.is_closed()
    expect sign_in_on("again", "ann").contains("== The Basin ==")
  })
}

test "a second connection is told where its diver is and what they have, but not what they did" {
  with_server(() => {
    for connection in ["first", "second"] { _ = sign_in_on(connection, "ann") }
    _ = send("first", "dive")
    _ = receive("second")

    reply = send("first", "e")
    news = receive("second").trim()
    expect news.starts_with("== The Porch ==") and news.contains("[air 2340 L + 1 spare")
    expect reply
      == "You glide 15 m east. This place isn't on your slate. You sketch it in as the Porch. {news}"

    _ = send("first", "leave")
    expect receive("second").trim()
      == "[air 2340 L + 0 spare | cord 120 m left, 0 tied] "
        + "[slate: 15 m of line to an exit, going west | turn back at 590 L]"
  })
}

test "a diver is told of the haze that another leaves behind, and once when it clears" {
  with_server(() => {
    for name in ["ann", "bo"] { enter(name, "dive, e, s") }
    _ = receive("ann")
    _ = send("bo", "s")
    expect receive("ann").trim() == "A haze of silt drifts in. A diver who was beside you is gone."

    wait(1m)
    expect receive("ann").trim() == "The water clears."
  })
}

test "when two divers bridge one gap at once, only one spends the cord" {
  with_server(() => {
    for name in ["ann", "bo"] { enter(name, "dive, e, s") }

    replies =
      simulate(only: [], () => tasks.map(["ann", "bo"], name => send(name, "bridge e, look")))
    expect replies.count(reply => reply.contains("cord 95 m left, 25 tied")) == 1
    expect replies.count(reply => reply.contains("cord 120 m left, 0 tied")) == 1
  })
}

test "one diver's haste blinds another, who is told when the silt rises and when it thins" {
  with_server(() => {
    enter("ann", "dive, e")
    enter("bo", "dive, fast e")
    news = receive("ann")
    expect news.starts_with("Silt rolls over you") and news.contains("1 other diver")
    expect send("ann", "map") == "You press the slate to your mask, and still can't see it."

    wait(1m)
    expect receive("ann").starts_with("The silt thins, and your lamp finds the walls. == The Porch")
  })
}

test "a blind diver is sent nothing about what goes on out of reach" {
  with_server(() => {
    enter("bo", "dive, e, s")
    enter("cy", "dive, e, s, w, e, n, w")
    enter("ann", "dive, fast e, fast w, fast e")
    probes = ["look", "map", "take", "arrow", "bridge s", "n", "surface", "dive", "cut", "refill"]
    replies = probes.map(probe => send("ann", probe))
    expect replies[0].starts_with("== Thick silt ==")

    _ = send("bo", "arrow, leave, tie, w, cut")
    expect send("cy", "surface").contains("You add to the survey")
    enter("di", "dive, leave")

    expect receive("ann") == ""
    expect probes.map(probe => send("ann", probe)) == replies
  })
}

test "a diver who lingers is warned, and hanging up doesn't save them" {
  with_server(() => {
    enter("ann", "dive, leave, e, s" + ", n, s".repeat(9))
    wait(4m)
    expect receive("ann").trim() == "Your slate buzzes against your wrist: TURN BACK."

    _ = send("ann", "n, s, n, s, n, s, n, s")
    close("ann")
    wait(2m)
    expect sign_in_on("ann", "ann").contains("Your air ran out")
    expect send("ann", "map").contains("The survey has 1 of Hollowmere's 36 chambers")
  })
}

test "a diver who ignores the warning and keeps still is sent the next one" {
  with_server(() => {
    enter("ann", cloister_by_bridge + ", n, s".repeat(7))
    wait(2m)
    expect receive("ann") == ""
    wait(1m)
    expect receive("ann").trim()
      == "Your slate buzzes on and on: TURN BACK. Your tank won't last a gentle swim out."
  })
}

test "nobody uses air while the server is down or can't save" {
  with_server(() => {
    enter("ann", "dive, e")
    power_loss()
    wait(2h)
    start([])
    expect sign_in_on("again", "ann").contains("[air 2340 L")

    set_disk_fault(:full)
    expect send("again", "s").starts_with("The server had trouble saving that.")
    wait(1m)
    expect send("again", "look").contains("[air 2340 L")
  })
}

// These run many times, with a crash, a power loss or a bad disk at each step inside `simulate`.
test "whatever fails, cord is either loose or tied for everyone, and a confirmed knot holds" {
  with_server(() => {
    enter("ann", "dive, e, s, tie, w")
    reply = simulate(() => send("ann", "cut"))

    seen = sign_in_on("again", "ann")
    is_tied = seen.contains("Ann's line") and seen.contains("95 m left, 25 tied]")
    is_loose = seen.contains("your loose cord") and seen.contains("95 m left, 0 tied, 25 running]")
    expect is_tied or (is_loose and not reply.contains("You tie off"))
  })
}

test "whatever fails, a diver is ashore exactly if their discoveries are on the survey" {
  with_server(() => {
    enter("bo", "look")
    enter("ann", "dive, e, w")
    reply = simulate(() => send("ann", "surface"))

    is_ashore = sign_in_on("ann-again", "ann").contains("You're on the bank")
    _ = sign_in_on("bo-again", "bo")
    expect send("bo-again", "map").contains("Ann found the Porch.") == is_ashore
    expect is_ashore or not reply.contains("You break the surface.")
  })
}

test "when three divers reach for one bottle at once, only one gets it" {
  with_server(() => {
    enter("ann", "dive, leave")
    for name in ["bo", "cy"] { enter(name, "dive") }

    replies = simulate(only: [], () => tasks.map(["ann", "bo", "cy"], name => send(name, "take")))
    expect replies.count(reply => reply.contains("You unclip a bottle")) == 1
    expect replies.count(reply => reply.contains("There's no bottle.")) == 2
  })
}

test "a player may be silent for longer than a stranger" {
  with_server(() => {
    _ = receive("stranger")
    _ = sign_in_on("ann", "ann")
    wait(3m)
    expect receive("stranger").starts_with("You've been silent too long.")
    expect send("ann", "dive").starts_with("You copy the survey")

    wait(31m)
    expect receive("ann").starts_with("You've been silent too long.")
  })
}

test "a player who keeps connecting gets the dive back, and doesn't keep every connection" {
  with_server(() => {
    enter("ann", "dive, e")
    for i in 0..20 {
      expect sign_in_on("ann-{i}", "ann").contains("== The Porch ==")
    }

    expect write_bytes("ann", "", 1s).is_closed()
    expect send("ann-19", "w, surface").starts_with("You break the surface.")
  })
}

test "however players come and go, just the newest four connections of each name stay open" (
  seed: u32,
) {
  set_time_limit(120s)
  with_server(() => {
    var rng = random.new(seed), open = Map<Text, List<Text>>()
    for step in 0..30 {
      name = if rng.chance(0.7) { "ann" } else { "bo" }
      edit theirs = open.get_or_insert(name, [])
      if not theirs.is_empty() and rng.chance(0.25) {
        close(theirs.remove(rng.below(theirs.size)))
        wait(1s)
        continue
      }

      expect sign_in_on("{step}", name).contains("Welcome")
      theirs.push("{step}")
      if theirs.size > 4 {
        goodbye = write_bytes(theirs.remove(0), "", 1s)
        expect goodbye.is_closed() and goodbye.bytes().contains("You've signed in somewhere else")
      }
    }

    for connection in open.values().join([]) {
      expect send(connection, "look").starts_with("You're on the bank")
    }
  })
}

test "when ten connections sign in under one name at once, four stay open" {
  with_server(() => {
    enter("ann", "dive")
    close("ann")
    simulate(only: [], () => _ = tasks.map_index(10, i => sign_in_on("ann-{i}", "ann")))

    wait(1s)
    replies = List.filled_by(10, i => send("ann-{i}", "look"))
    expect replies.count(reply => reply.starts_with("== The Basin ==")) == 4
  })
}

const too_many = "Too many divers from your address are in the cave. Wait for one to come out."

// Named connections all come from one address. This player signs in from another, sends commands
// and quits. Returns all that the server said.
fn visit_from_elsewhere(name: Str, script: Str) -> Text {
  server = net.Host.read(main_host().address()) else panic("a machine's address is a host")
  host("elsewhere").run_function(() => {
    client = net.connect(server, 8090)
    client.add("{name}\nlimestone-9\n{script.replace(",", "\n")}\nquit\n")
    var said = ""
    while client.next() is some(bytes) { said.add(bytes.utf8_lossy()) }
    said
  })
}

fn abandon_dives(count: Int) {
  for i in 0..count {
    _ = sign_in_on("crowd", "diver{i}")
    expect send("crowd", "dive").starts_with("You copy the survey")
    close("crowd")
  }
}

test "an address with 50 dives under way can't begin another, and shuts nobody else out" {
  with_server(() => {
    abandon_dives(50)
    expect sign_in_on("ann", "ann").contains("Welcome, Ann.")
    expect send("ann", "dive") == too_many
    expect send("ann", "look").starts_with("You're on the bank")
    expect send("ann", "map").ends_with("You've come back from 0 of 0 dives.")

    expect visit_from_elsewhere("bo", "dive").contains("You copy the survey")
    _ = sign_in_on("bo", "bo")
    expect send("bo", "e").starts_with("You glide 15 m east.")

    _ = sign_in_on("again", "diver0")
    expect send("again", "dive") == "You're already under water."
  })
}

test "a dive holds its address's place through a crash, until its diver surfaces or is lost" {
  with_server(() => {
    abandon_dives(50)
    _ = visit_from_elsewhere("bo", "dive")
    enter("bo", "e")
    kill()
    start([])
    for name in ["ann", "cy"] { _ = sign_in_on(name, name) }
    expect send("ann", "dive") == too_many

    expect visit_from_elsewhere("diver0", "surface").contains("You break the surface.")
    expect send("ann", "dive").starts_with("You copy the survey")
    expect send("cy", "dive") == too_many

    expect visit_from_elsewhere("diver1", "leave" + ", e, w".repeat(20))
      .contains("Your air ran out")
    expect send("cy", "dive").starts_with("You copy the survey")
  })
}

test "when ten players dive at once for their address's last place, only one goes in" {
  set_time_limit(120s)
  with_server(() => {
    abandon_dives(49)
    names = List.filled_by(10, i => "late{i}")
    for name in names { _ = sign_in_on(name, name) }

    replies = simulate(only: [], () => tasks.map(names, name => send(name, "dive")))
    expect replies.count(reply => reply.starts_with("You copy the survey")) == 1
    expect replies.count(reply => reply == too_many) == 9
  })
}

const east_jerks = "The line to the east jerks in your hand. Someone needs help."
const nobody_signals = "Nobody beside you is signalling for help."

// The tank in the last gauges that were shown.
fn tank_in(reply: Str) -> Int {
  gauges = reply.split_text("[air ").last() else panic("a split has a part")
  gauges.cut(' ').0.to_int() else panic("there's no gauge in: {reply}")
}

// Sends all the commands at once, for tests of exact figures, which each tick would change. Returns
// every reply, on one line. The line that isn't a command marks where they end.
fn rush(name: Str, script: Str) -> Text {
  lines = "{script.replace(",", "\n")}\nxyzzy\n"
  reply = write_bytes_until(name, lines, 10s, said => said.contains("That isn't a command."))
  on_one_line(reply.bytes().utf8_lossy().cut_text("That isn't a command.").0)
}

test "a diver follows a jerking line to the signaller, and shares air with them" {
  with_server(() => {
    for name in ["ann", "bo", "cy"] { _ = sign_in_on(name, name) }
    expect tank_in(rush("ann", cloister_by_bridge + ", n, s".repeat(7))) == 540
    _ = rush("bo", "dive, e, s")
    map = rush("bo", "map")

    expect rush("ann", "tug") == "You're signalling for help."
    expect receive("bo").trim() == east_jerks
    expect receive("cy").trim() == "Someone below the Basin is signalling for help."
    expect rush("bo", "map") == map

    expect rush("bo", "e").contains(east_jerks)
    expect rush("bo", "e").contains("The line to the south jerks")
    arrival = rush("bo", "s")
    expect arrival.contains("A diver beside you is signalling") and not arrival.contains("jerks")
    expect receive("ann").trim() == "Another diver bumps in beside you."

    expect rush("bo", "share").starts_with("You share 700 L of your air. [air 1240 L + 1 spare")
    expect receive("ann")
      .starts_with("Another diver shares their air with you. [air 1240 L + 1 spare")
    for name in ["ann", "bo", "cy"] {
      seen = rush(name, "look")
      expect not seen.contains("signalling") and not seen.contains("Your slate")
    }

    expect rush("bo", "share") == nobody_signals
  })
}

test "a signal outlasts a hang-up and a crash, and a giver keeps the air to get out" {
  with_server(() => {
    _ = sign_in_on("first", "ann")
    expect tank_in(rush("first", cloister_by_bridge + ", n, s".repeat(8) + ", tug")) == 340
    close("first")
    kill()
    start([])

    _ = sign_in_on("bo", "bo")
    expect tank_in(rush("bo", cloister_by_gap + ", n, s".repeat(6))) == 740
    expect rush("bo", "share").starts_with("You share 180 L of your air. [air 560 L")

    welcome = sign_in_on("ann", "ann")
    expect tank_in(welcome) == 520 and not welcome.contains("shares their air")
    expect rush("ann", "tug") == "You're signalling for help."
    expect receive("bo").trim() == "A diver beside you is signalling for help."
    expect rush("bo", "share") == "You have no air to spare for them."
    expect rush("ann", "look").contains("You're signalling for help.")
  })
}

// Ann signals at the Fork with 400 L, and Bo and Cy are beside her with 2000 L each.
fn meet_at_the_fork() {
  for name in ["ann", "bo", "cy"] { _ = sign_in_on(name, name) }
  _ = rush("ann", "dive, e, s" + ", e, w".repeat(9) + ", tug")
  for name in ["bo", "cy"] { _ = rush(name, "dive, e, s, e, w") }
  while tank_of("ann") > 400 { wait(1s) }
  expect ["ann", "bo", "cy"].map(tank_of) == [400, 2000, 2000]
}

fn tank_of(connection: Str) -> Int { tank_in(rush(connection, "look")) }

test "when two divers share with one signaller at once, only one gives, and no air is lost" {
  with_server(() => {
    meet_at_the_fork()
    replies = simulate(only: [], () => tasks.map(["bo", "cy"], name => rush(name, "share")))
    expect replies.count(reply => reply.starts_with("You share 800 L of your air.")) == 1
    expect replies.count(reply => reply == nobody_signals) == 1
    expect ["ann", "bo", "cy"].map(tank_of).sorted() == [1200, 1200, 2000]
  })
}

test "whatever fails, a gift is saved for both divers or for neither, and a confirmed one holds" {
  set_time_limit(120s)
  with_server(() => {
    meet_at_the_fork()
    reply = simulate(() => send("bo", "share"))

    // All three have breathed alike since, so Cy's tank is what Bo's would have been.
    for name in ["ann", "bo", "cy"] { _ = sign_in_on("{name}-again", name) }
    given = tank_of("cy-again") - tank_of("bo-again")
    received = tank_of("ann-again") - (tank_of("cy-again") - 1600)
    is_signalling = rush("ann-again", "look").contains("You're signalling")
    expect (given, received) == if is_signalling { (0, 0) } else { (800, 800) }
    expect not (is_signalling and reply.contains("You share"))
  })
}

const way_north = "[slate: 115 m of line to an exit, going north | turn back at 1190 L]"

// Ann signals in the Cloister with 540 L and no way out. Bo has bridged the gap to reach her.
fn meet_in_the_cloister() {
  for name in ["ann", "bo"] { _ = sign_in_on(name, name) }
  expect tank_in(rush("ann", cloister_by_gap + ", n, s".repeat(7) + ", tug")) == 540
  _ = rush("bo", cloister_by_bridge)
}

test "a diver with no way out is told unasked of the gift, the copy and the new gauges" {
  with_server(() => {
    meet_in_the_cloister()
    _ = receive("ann")
    expect rush("bo", "share").starts_with(gave_and_copied(700))
    expect receive("ann").trim()
      == "Another diver shares their air with you. They copy their way out onto your slate. "
        + "[air 1240 L + 1 spare | cord 120 m left, 0 tied] {way_north}"
  })
}

test "a diver who has hung up gets a copy that outlasts a crash, and isn't told of it" {
  with_server(() => {
    meet_in_the_cloister()
    close("ann")
    expect rush("bo", "share").starts_with(gave_and_copied(700))
    kill()
    start([])

    welcome = sign_in_on("again", "ann")
    expect tank_in(welcome) == 1240 and welcome.contains(way_north)
    expect not welcome.contains("shares their air") and not welcome.contains("They copy")
    expect receive("again") == ""
  })
}

test "when two divers share at once, only the one who gives copies their way out" {
  with_server(() => {
    meet_in_the_cloister()
    _ = sign_in_on("cy", "cy")
    _ = rush("cy", cloister_by_gap)
    expect receive("bo").trim() == "Another diver bumps in beside you."

    replies = simulate(only: [], () => tasks.map(["bo", "cy"], name => rush(name, "share")))
    expect replies.count(reply => reply.starts_with(gave_and_copied(700))) == 1
    expect replies.count(reply => reply.ends_with(nobody_signals)) == 1

    seen = rush("ann", "look")
    expect seen.count("They copy their way out") == 1 and seen.ends_with(way_north)
  })
}

test "whatever fails, a copy is saved exactly if its gift is" {
  set_time_limit(120s)
  with_server(() => {
    meet_in_the_cloister()
    reply = simulate(() => send("bo", "share"))

    seen = sign_in_on("again", "ann")
    has_air = tank_in(seen) > 540
    expect seen.contains(way_north) == has_air
    expect has_air or not reply.contains("You copy your way out")
  })
}

const to_the_den = "dive, e, s, w, s" + ", n, s".repeat(7)

test "a diver who holds down Enter is told once that their last spare has opened" {
  set_time_limit(120s)
  (way_back, seconds) = each(("n, fast s", 60), ("n, s", 210))
  with_server(() => {
    _ = sign_in_on("ann", "ann")
    _ = rush("ann", "{to_the_den}, {way_back}")

    var story = ""
    for _ in 0..8 * seconds {
      story.add(write_bytes("ann", "look\n", 125ms).bytes().utf8_lossy())
    }

    rest = write_bytes_until("ann", "refill\n", 10m, said => said.contains("no spare bottle"))
    story.add(rest.bytes().utf8_lossy())
    expect story.ends_with("You have no spare bottle.\n\n")
    expect story.count(cracked) == 1
  })
}
