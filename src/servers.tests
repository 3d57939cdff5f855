fn lab() -> Servers {
  Servers {
    builds: client_for("https://builds.example"),
    tickets: client_for("https://tickets.example"),
  }
}

const fan_ticket = `{"id": "FW-1", "title": "Fan stalls", "requires": [{"change": "a"}]}`

test "a call that fails is tried again" {
  var http = web.FakeHttp { replies: [web.reply(500), web.reply(503), web.reply(200, fan_ticket)] }
  with Http = edit http { expect lab().ticket("FW-1").title == "Fan stalls" }
}

test "a call is tried four times at most" {
  var http = web.FakeHttp { replies: List.filled_by(5, _ => web.reply(503)) }
  with Http = edit http {
    expect lab().ticket("FW-1") fails Unreadable { reason: :call_failed(_), .. }
  }

  expect http.sent.size == 4
}

test "a record with another id is refused" {
  var http = web.FakeHttp { replies: [web.reply(200, fan_ticket)] }
  with Http = edit http {
    expect lab().ticket("FW-2") fails Unreadable { reason: :other_id("FW-1"), .. }
  }
}

test "only a 404 means that there's no such change" {
  var http = web.FakeHttp { replies: [web.reply(404), web.reply(403), web.reply(200, "<html>")] }
  with Http = edit http {
    expect lab().change("a") is none
    for _ in 0..2 {
      expect lab().change("a") fails Unreadable { reason: :call_failed(_), .. }
    }
  }
}

test "a change whose record is gone isn't taken for one that was never made" {
  var http = web.FakeHttp { replies: [web.reply(410)] }
  with Http = edit http { expect lab().change("a") fails Unreadable { .. } }
}

test "every other redirect or error status is a failure, for each kind of record" {
  for status in u16(300)..600 {
    var http = web.FakeHttp { replies: List.filled_by(12, _ => web.reply(status)) }
    with Http = edit http {
      expect lab().build("1.0") fails Unreadable { .. }
      expect lab().ticket("FW-1") fails Unreadable { .. }
      if status != 404 { expect lab().change("a") fails Unreadable { .. } }
    }
  }
}

test "a change that gets no answer isn't taken for one that was never made" {
  reply = each(web.SendResult.timed_out, web.SendResult.canceled(none))
  var http = web.FakeHttp { replies: List.filled_by(4, _ => reply) }
  with Http = edit http { expect lab().change("a") fails Unreadable { .. } }
}

test "an id can't lead to another path on the server" {
  var http = web.FakeHttp { replies: [] }
  with Http = edit http {
    expect lab().build(each(BuildId(".."), BuildId("%2e%2e"))) fails Unreadable {
      reason: :invalid_id,
      ..,
    }
  }

  expect http.sent.is_empty()
}

// What ids are made of, where servers and clients disagree about paths.
table Piece   | text: Str {
  letter      | "a"
  dot         | "."
  slash       | "/"
  backslash   | "\\"
  encoded_dot | "%2e"
  semicolon   | ";"
  query       | "?"
  fragment    | "#"
  nul         | "\u{0}"
}

type Pieces = List<Piece> where it.size <= 4

test "each id is either asked for or called invalid, for each kind of record" (
  pieces: Pieces,
  kind: Kind,
) {
  id = pieces.map(piece => piece.text).join("")
  servers = lab()
  var http = web.FakeHttp { replies: [web.reply(410)] }, message = ""
  with Http = edit http {
    {
      match kind {
        :build => _ = servers.build(BuildId(id))
        :change => _ = servers.change(ChangeId(id))
        :ticket => _ = servers.ticket(TicketId(id))
      }
    } catch e {
      message = "{e}"
    }
  }

  reason = if http.sent.is_empty() { "that isn't a valid id" } else { "the server doesn't have it" }
  expect message.starts_with("can't read {kind.name} ") and message.ends_with(": {reason}")
}
