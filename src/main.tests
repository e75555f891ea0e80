// These tests run the real main on a simulated network and clock.
import json
import tasks
import server/scenarios {
  checkpoint, host, run_command, send_sigterm, udp_connect_to, wait, write_bytes,
}

with scenarios

const arguments: List<Text> = ["--listen", "0.0.0.0:8090", "--history", "history.csv"]

const history_file = """
  date,level,change,from,to,name,district,share,back_share
  2000-01-01,district,open,,D1,Butare,,,
  2000-01-01,facility,open,,F1,Rango,D1,,
  """

fn with_server(scenario: fn()) {
  scenarios.run(
    main,
    settings: arguments.map(word => word[..]),
    files: [("history.csv", history_file)],
    scenario,
  )
}

// Returns the reply, which is empty if none comes.
fn send(client: Str, request: Str) -> Text {
  udp_connect_to(client, 8090)
  write_bytes(client, request, 1s).bytes().utf8_lossy()
}

test "a request gets its reply" {
  with_server(() => {
    expect send("a", `{"id":7,"code":"D1","date":"2005-01-01","target_date":"2009-01-01"}`)
      == `{"status":"resolved","id":7,"level":"district","source":{"code":"D1","name":"Butare"},`
        + `"matches":[{"code":"D1","name":"Butare"}],"unmatched":[],"unresolved":[],"changes":[]}`
  })
}

test "a datagram that isn't a request gets no reply" {
  with_server(() => {
    refusal = send("a", `{"code":"F1"}`)
    expect refusal.starts_with(`{"status":"refused","error":"bad_request"`)
    expect send("a", refusal) == ""
    expect send("a", "GET / HTTP/1.1\r\n\r\n") == ""
  })
}

test "SIGTERM stops the server" {
  with_server(() => {
    since = checkpoint()
    send_sigterm()
    expect since.exit_codes() == [0]
  })
}

// Like `send`, from another machine.
fn send_from(machine: Str, request: Str) -> Text {
  host(machine).run_function(() => {
    :ok(socket) = Udp.connect("server", 8090) else panic("the server has an address")
    expect Udp.write(socket, request) is :sent
    var reply = List<u8>()
    _ = tasks.limit_waits(1s, () => Udp.receive(socket, edit reply, protocol.max_reply_size))
    reply.utf8_lossy()
  })
}

test "another machine is answered once it repeats its own token" {
  with_server(() => {
    fields = `"id":1,"code":"F1","date":"2005-01-01","target_date":"2009-01-01"`
    :token_needed(challenge) = json.decode<protocol.Reply>(send_from("desk", "\{{fields}}"))
      else panic("a stranger is challenged")
    expect challenge.id == 1

    with_token = "\{{fields},\"token\":\"{challenge.token}\"}"
    expect send_from("desk", with_token).starts_with(`{"status":"resolved"`)
    expect send_from("laptop", with_token).starts_with(`{"status":"token_needed"`)
    expect send_from("laptop", "\{}") == ""
  })
}

test "another machine is told that its JSON is broken, and isn't asked for a token forever" {
  with_server(() => {
    fields = `"code":"F1","date":"2005-01-01","target_date":"2009-01-01","count":NaN`
    :token_needed(challenge) = json.decode<protocol.Reply>(send_from("desk", "\{{fields}}"))
      else panic("a stranger is challenged")
    expect send_from("desk", "\{{fields},\"token\":\"{challenge.token}\"}")
      .starts_with(`{"status":"refused","error":"bad_request"`)
  })
}

test "a token stops working within two hours" {
  with_server(() => {
    fields = `"code":"F1","date":"2005-01-01","target_date":"2009-01-01"`
    :token_needed(challenge) = json.decode<protocol.Reply>(send_from("desk", "\{{fields}}"))
      else panic("a stranger is challenged")
    with_token = "\{{fields},\"token\":\"{challenge.token}\"}"
    wait(59m)
    expect send_from("desk", with_token).starts_with(`{"status":"resolved"`)
    wait(61m)
    expect send_from("desk", with_token).starts_with(`{"status":"token_needed"`)
  })
}

test "a datagram of over 4,096 bytes gets no reply" {
  with_server(() => {
    request = `{"code":"F1","date":"2005-01-01","target_date":"2009-01-01"}`
    expect send("a", request.pad_end(4097)) == ""
    expect send("a", request.pad_end(4096)).starts_with(`{"status":"resolved"`)
  })
}

test "clients that ask at once each get their own answer" {
  with_server(() => {
    replies = simulate(only: [], () => tasks.map_index(3, i => {
      send(
        "client-{i}",
        "\{\"code\":\"F1\",\"date\":\"2005-01-01\",\"target_date\":\"2009-01-01\",\"count\":{i}}",
      )
    }))

    for i, reply in replies { expect reply.contains("\"count\":{i}}") }
  })
}

test "the server doesn't start on a history that's missing or contradicts itself" {
  contradictory = "{history_file}\n2001-01-01,facility,open,,F1,Save,D1,,"
  scenarios.run(main, autostart: false, files: [("bad.csv", contradictory)], () => {
    expect run_command("--listen 127.0.0.1:8090 --history missing.csv").exit_code == 2

    outcome = run_command("--listen 127.0.0.1:8090 --history bad.csv")
    expect outcome.exit_code == 2 and outcome.stdout == ""
    expect outcome.stderr.contains("line 4: the code in to is still in use")
  })
}

test "the server doesn't start if it can't tell which part of a district a facility is in" {
  reform = """
    date,level,change,from,to,name,district,share,back_share
    2001-01-01,district,open,,D1,Huye,,,
    2001-01-01,district,open,,D3,Gisagara,,,
    2001-01-01,facility,open,,F1,Rango,D1,,
    2001-01-01,facility,open,,F2,Save,D3,,
    2006-01-01,district,split,D1,D2,Huye,,99,
    2006-01-01,district,split,D1,D1,Gisagara,,1,
    2006-01-01,district,merge,D3,D1,Gisagara,,,
    """
  scenarios.run(main, autostart: false, files: [("reform.csv", reform)], () => {
    outcome = run_command("--listen 127.0.0.1:8090 --history reform.csv")
    expect outcome.exit_code == 2 and outcome.stdout == ""
    expect outcome.stderr.contains(
      "line 7: each facility of this district needs a row of this date, but F1 has none"
    )
  })
}
