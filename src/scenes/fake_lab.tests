// The lab's two servers, for the tests that run the real main. They begin with the records in
// example/.
import json
import server/scenarios { FakeResponse, PeerRequest, Peers, peer_address }
import ../main
import ../records { Build, Change, Ticket }
import ../samples { fan_fault }

with scenarios
with Peers = Lab()

const example = embed "../../example/"

pub shared data Lab {
  records: Map<Text, Text>,  // each under its path, such as "builds/desk-1.0"
  broken: List<Text> = [],  // the paths that get a 500
  first_answers: Map<Text, List<FakeResponse>> = Map(),  // what a path gets before its record
  delay_ms: Int = 0,
  asked: List<Text> = [],
  times: Map<Text, List<Moment>> = Map(),  // when each path was asked for
}

pub fn Lab.new() -> Lab {
  Lab { records: Map.of(example, ((path, body)) => (Text(path), body.utf8_lossy())) }
}

pub Lab is Peers {
  fn respond(edit self, request: PeerRequest) -> FakeResponse {
    expect request.route[0] == "GET"
    expect (request.peer == "tickets") == (request.route[1] == "tickets")
    path = request.route[1..].join("/")
    @asked.push(path)
    @times.get_or_insert(path, []).push(request.at)
    if @broken.has(path) { return FakeResponse { status: 500 } }
    if @first_answers.get(path)?.get(@times[path].size - 1) is some(answer) {
      return FakeResponse { ..answer, delay_ms: @delay_ms }
    }

    body = @records.get(path) else return FakeResponse { status: 404 }
    FakeResponse { body, delay_ms: @delay_ms }
  }
}

pub fn with_lab(scene: fn()) {
  settings: [Str] = ["BUILDS_URL={peer_address("builds")}", "TICKETS_URL={peer_address("tickets")}"]
  scenarios.run(main.main, autostart: false, settings: settings, scene)
}

// Replaces the example's records with these.
pub fn serve(builds: [Build], tickets: [Ticket] = [fan_fault]) {
  Peers.records.clear()
  for served in tickets {
    Peers.records["tickets/{Str(served.id)}"] = json.encode(served)
  }

  for served in builds {
    Peers.records["builds/{Str(served.id)}"] = json.encode(served)
    for change in served.changes { serve_change(change) }
  }
}

// Adds one change to the records, which no build need list.
pub fn serve_change(change: Change) {
  Peers.records["changes/{Str(change.id)}"] = json.encode(change)
}
