// These tests run the real main on the records in example/, and try its command line. Those in
// scenes/ run it too, with a file for each subject.
import server/scenarios { CommandResult, Peers, checkpoint, peer_address, run_command }
import ./scenes/answers { refusal, upgrade, upgrade_notes }
import ./scenes/fake_lab { Lab, with_lab }

with scenarios
with Peers = Lab()

test "the notes for a move to another line are written, and each record is fetched once" {
  with_lab(() => {
    since = checkpoint()
    expect run_command(upgrade) == CommandResult { stdout: upgrade_notes }
    expect since.outgoing_calls("GET /builds").size == 4
    expect since.outgoing_calls("GET /changes").size == 1  // Only s1 is in neither history.
    expect since.outgoing_calls("GET /tickets").size == 6
  })
}

test "Z2 gets the whole of a fix that Z1 gets in part" {
  with_lab(() => {
    expect run_command("--board Z2 desk-1.1 pro-2.1").stdout
      .contains("Fixes you gain\n  FW-5: Waking from sleep hangs\n  FW-6:")
  })
}

test "nothing differs between a build and itself" {
  with_lab(() => {
    expect run_command("--board Z1 pro-2.1 pro-2.1").stdout.count("  None.\n") == 3
  })
}

test "the lab is warned of a difference that the notes don't show" {
  Peers.records["tickets/FW-3"] = `{"id": "FW-3", "title": "Keyboard", "requires": []}`
  with_lab(() => {
    run = run_command(upgrade)
    expect run.exit_code == 0 and not run.stdout.contains("FW-3")
    expect run.stderr == "build-notes: warning: change c3 differs, but no ticket accounts for it\n"
  })
}

// ## The command line and the settings

test "a misspelled build or board is refused" {
  with_lab(() => {
    expect run_command("--board Z1 desk-1.1 pro-9")
      == refusal("can't read build pro-9: the server doesn't have it")
    expect run_command("--board z1 desk-1.1 pro-2.1")
      == refusal("build desk-1.1 isn't made for the board z1")
  })
}

test "an id on the command line that can't be asked for is called invalid" {
  (arguments, what) = each(
    (`"" pro-2.1`, `build ""`),
    ("desk-1.1 ..", "build .."),
    (`--why "" desk-1.1 pro-2.1`, `ticket ""`),
  )
  with_lab(() => {
    expect run_command("--board Z1 {arguments}")
      == refusal("can't read {what}: that isn't a valid id")
  })
}

test "both builds have to be for the board, but their predecessors don't" {
  Peers.records["builds/mini-1"] =
    `{"id": "mini-1", "predecessor": "desk-1.0", "boards": ["M1"], "changes": []}`
  with_lab(() => {
    expect run_command("--board M1 mini-1 mini-1").exit_code == 0
    expect run_command("--board M1 mini-1 desk-1.0")
      == refusal("build desk-1.0 isn't made for the board M1")
  })
}

test "a wrong command line or setting exits with 2" {
  with_lab(() => {
    expect run_command("desk-1.1 pro-2.1").exit_code == 2
    expect run_command("BUILDS_URL=nowhere {upgrade}").exit_code == 2
  })
}

test "each server's setting is needed" {
  (given, missing) = each(("BUILDS_URL", "TICKETS_URL"), ("TICKETS_URL", "BUILDS_URL"))
  settings: [Str] = ["{given}={peer_address("builds")}"]
  scenarios.run(main, autostart: false, settings: settings, () => {
    expect run_command(upgrade)
      == CommandResult { exit_code: 2, stderr: "build-notes: {missing} isn't set\n" }
  })
}

test "--why needs a ticket" {
  with_lab(() => {
    run = run_command("{upgrade} --why")
    expect run.exit_code == 2 and run.stdout == ""
  })
}
