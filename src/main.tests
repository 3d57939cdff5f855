// These tests run the real main against fake servers, which begin with the records in example/.
import server/scenarios {
  CommandResult, FakeResponse, PeerRequest, Peers, checkpoint, peer_address, run_command,
}

with scenarios

const example = embed "../example/"

// Each record is under its path, such as "builds/desk-1.0".
shared type Lab { records: Map<Text, Text> }

Lab is Peers {
  fn respond(edit self, request: PeerRequest) -> FakeResponse {
    expect request.route[0] == "GET"
    expect (request.peer == "tickets") == (request.route[1] == "tickets")
    body = @records.get(request.route[1..].join("/")) else return FakeResponse { status: 404 }
    FakeResponse { body }
  }
}

with Peers = Lab { records: Map.of(example, ((path, body)) => (Text(path), body.utf8_lossy())) }

fn with_lab(scene: fn()) {
  settings: [Str] = ["BUILDS_URL={peer_address("builds")}", "TICKETS_URL={peer_address("tickets")}"]
  scenarios.run(main, autostart: false, settings: settings, scene)
}

const upgrade = "--board Z1 desk-1.1 pro-2.1"
const upgrade_notes = """
  Release notes for Z1, from build desk-1.1 to build pro-2.1

  Fixes you gain
    FW-6: Network boot times out

  Fixes you lose
    FW-3: A USB keyboard is missed at boot

  Fixes you receive only in part
    FW-5: Waking from sleep hangs (1 of 2 changes, was 0)

  """

test "it writes the notes for a move to another line, and fetches each record once" {
  with_lab(() => {
    since = checkpoint()
    expect run_command(upgrade) == CommandResult { stdout: upgrade_notes }
    expect since.outgoing_calls("GET /builds").size == 4
    expect since.outgoing_calls("GET /changes").size == 1  // Only s1 is in neither history.
    expect since.outgoing_calls("GET /tickets").size == 6
  })
}

test "another board gets the whole of a fix that this one gets in part" {
  with_lab(() => {
    expect run_command("--board Z2 desk-1.1 pro-2.1").stdout
      .contains("Fixes you gain\n  FW-5: Waking from sleep hangs\n  FW-6:")
  })
}

test "nothing differs between a build and itself" {
  with_lab(() => {
    expect run_command("--board Z1 pro-2.1 pro-2.1").stdout.count("  None.\n") == 3
  })
}
