// These tests run the real main on a simulated network and clock.
import json
import tasks
import server/scenarios {
  checkpoint, host, kill, move_clock, run_command, send_sigterm, start, udp_connect_to, wait,
  write_bytes,
}
import ./client { challenge_in, code_request, parts_in_words, piece, question, with_token }
import ./code_protocol { CodeReply }
import ./fixtures { sample_file }

with scenarios

const arguments: List<Text> = ["--listen", "0.0.0.0:8090", "--history", "history.csv"]

const history_file = """
  date,level,change,from,to,name,district,share,back_share
  2000-01-01,district,open,,D1,Butare,,,
  2000-01-01,facility,open,,F1,Rango,D1,,
  """

const report_a = piece("a", "F1 2005-01-01 5")
const totals_of_a = question("a", "2009-01-01")

fn with_server(scenario: fn()) { with_server_on(history_file, scenario) }

fn with_server_on(history: Str, scenario: fn()) {
  scenarios.run(
    main,
    settings: arguments.map(word => word[..]),
    files: [("history.csv", history)],
    scenario,
  )
}

// The sample, with `change` made to the cells of each line.
fn sample_with(change: fn([Text]) -> List<Text>) -> Text {
  sample_file()
    .lines()
    .map(line => change(line.split(',').map(cell => "{cell}")).join(","))
    .join("\n")
}

// Returns what the server says as it refuses to start on `history`.
fn complaint_about(history: Str) -> Text {
  var complaint = ""
  scenarios.run(main, autostart: false, files: [("history.csv", history)], () => {
    outcome = run_command("--listen 127.0.0.1:8090 --history history.csv")
    expect outcome.exit_code == 2 and outcome.stdout == ""
    complaint = outcome.stderr
  })

  complaint
}

// Returns the reply, which is empty if none comes.
fn send(client: Str, request: Str) -> Text {
  udp_connect_to(client, 8090)
  write_bytes(client, request, 1s).bytes().utf8_lossy()
}

// Like `send`, from another machine.
fn send_from(machine: Str, request: Str) -> Text {
  host(machine).run_function(() => {
    :ok(socket) = Udp.connect("server", 8090) else panic("the server has an address")
    expect Udp.write(socket, request) is :sent
    var reply = List<u8>()
    _ = tasks.limit_waits(1s, () => Udp.receive(socket, edit reply, requests.max_datagram_size))
    reply.utf8_lossy()
  })
}

// Sends `request` from another machine, and again with the token that it gets.
fn send_with_token(machine: Str, request: Str) -> Text {
  send_from(machine, with_token(request, send_from(machine, request)))
}

// An answer's total, or else the reply's error or its status.
fn gist(reply: Str) -> Text {
  if reply.is_empty() { return "no reply" }
  document = json.parse(reply)
  document.at("total").as_int().map(total => "total {total}")
    else document.at("error").opt_text()
    else document.at("status").text()
}

test "a request gets its reply" {
  with_server(() => {
    expect send("a", `{"id":7,"code":"D1","date":"2005-01-01","target_date":"2009-01-01"}`)
      == `{"status":"resolved","id":7,"level":"district","source":{"code":"D1","name":"Butare"},`
        + `"matches":[{"code":"D1","name":"Butare"}],"unmatched":[],"unresolved":[],"changes":[]}`
  })
}

test "a datagram that isn't a request gets no reply" {
  with_server(() => {
    refusal = send("a", `{"code":"F1"}`)
    expect refusal.starts_with(`{"status":"refused","error":"bad_request"`)
    expect send("a", refusal) == ""
    expect send("a", "GET / HTTP/1.1\r\n\r\n") == ""
  })
}

test "SIGTERM stops the server" {
  with_server(() => {
    since = checkpoint()
    send_sigterm()
    expect since.exit_codes() == [0]
  })
}

test "another machine is answered once it repeats its own token" {
  with_server(() => {
    request = code_request("F1", "2005-01-01", "2009-01-01", `,"id":1`)
    challenge = send_from("desk", request)
    expect challenge_in(challenge).id == 1

    repeated = with_token(request, challenge)
    expect send_from("desk", repeated).starts_with(`{"status":"resolved"`)
    expect send_from("laptop", repeated).starts_with(`{"status":"token_needed"`)
    expect send_from("laptop", "\{}") == ""
  })
}

test "another machine is told that its JSON is broken, and isn't asked for a token forever" {
  with_server(() => {
    request = code_request("F1", "2005-01-01", "2009-01-01", `,"count":NaN`)
    expect send_with_token("desk", request).starts_with(`{"status":"refused","error":"bad_request"`)
  })
}

test "a token stops working within two hours" {
  with_server(() => {
    request = code_request("F1", "2005-01-01", "2009-01-01")
    repeated = with_token(request, send_from("desk", request))
    wait(59m)
    expect send_from("desk", repeated).starts_with(`{"status":"resolved"`)
    wait(61m)
    expect send_from("desk", repeated).starts_with(`{"status":"token_needed"`)
  })
}

test "clients that ask at once each get their own answer" {
  with_server(() => {
    replies = simulate(only: [], () => tasks.map_index(3, i => {
      send("client-{i}", code_request("F1", "2005-01-01", "2009-01-01", ",\"count\":{i}"))
    }))

    for i, reply in replies { expect reply.contains("\"count\":{i}}") }
  })
}

test "the server doesn't start on a history that's missing" {
  scenarios.run(main, autostart: false, () => {
    expect run_command("--listen 127.0.0.1:8090 --history missing.csv").exit_code == 2
  })
}

test "the server doesn't start on a history that contradicts itself" {
  expect complaint_about("{history_file}\n2001-01-01,facility,open,,F1,Save,D1,,")
    .contains("line 4: the code in to is still in use")
}

test "the server doesn't start if it can't tell which part of a district a facility is in" {
  reform = """
    date,level,change,from,to,name,district,share,back_share
    2001-01-01,district,open,,D1,Huye,,,
    2001-01-01,district,open,,D3,Gisagara,,,
    2001-01-01,facility,open,,F1,Rango,D1,,
    2001-01-01,facility,open,,F2,Save,D3,,
    2006-01-01,district,split,D1,D2,Huye,,99,
    2006-01-01,district,split,D1,D1,Gisagara,,1,
    2006-01-01,district,merge,D3,D1,Gisagara,,,
    """
  expect complaint_about(reform)
    .contains("line 7: each facility of this district needs a row of this date, but F1 has none")
}

test "the server doesn't start if two stray quotes hide rows that end in a lone CR" {
  rows = "2023-01-01,facility,open,,F300,\"Alpha,D22,,\r"
    + "2023-02-01,facility,close,F200,,,,,\r"
    + "2023-03-01,facility,open,,F301,Beta\",D22,,\n"
  expect complaint_about(sample_file() + rows).contains("line 20: a quote isn't closed on its line")
}

test "the server doesn't start if a column that it reads is repeated, and names that column" {
  file = sample_file().replace("\n", ",\n").replace("back_share,", "back_share,share")
  expect complaint_about(file).contains("line 1: the header repeats a column: share")
}

test "the server doesn't start without a column that it reads, and names that column" {
  complaint = complaint_about(sample_with(cells => cells[..8]))
  expect complaint.contains("back_share") and complaint.contains("line 2")
}

test "the history's columns can be in any order" {
  with_server_on(sample_with(cells => cells.reversed()), () => {
    reply = send("a", code_request("F100", "2008-01-01", "2020-01-01", `,"count":101`))
    expect json.decode<CodeReply>(reply) is :resolved(answer)
      and parts_in_words(answer.matches) == "F200=61, F201=40"
  })
}

test "a report belongs to its sender's address, and not to its port" {
  with_server(() => {
    expect gist(send_with_token("desk", report_a)) == "stored"
    expect gist(send_with_token("laptop", totals_of_a)) == "unknown_report"
    expect gist(send("a", totals_of_a)) == "unknown_report"
    expect gist(send_with_token("laptop", piece("a", "F1 2005-01-01 6"))) == "stored"
    expect gist(send("a", piece("a", "F1 2005-01-01 7"))) == "stored"

    expect gist(send_with_token("desk", totals_of_a)) == "total 5"
    expect gist(send_with_token("laptop", totals_of_a)) == "total 6"
    expect gist(send("b", totals_of_a)) == "total 7"
  })
}

test "any request from its sender keeps a report for ten more minutes" {
  with_server(() => {
    _ = send("a", report_a)
    for request in [
      totals_of_a[..],
      report_a,
      piece("a", "F1 2005-01-01 6"),
      piece("a", "F1 2005-01-01 5", 2, 1),
      question("a", "2009-01-01", 2),
    ] {
      wait(9m)
      _ = send("a", request)
    }

    wait(9m)
    expect gist(send("a", totals_of_a)) == "total 5"
    wait(10m)
    expect gist(send("a", totals_of_a)) == "unknown_report"
  })
}

test "a bad request keeps its report, unless it repeats a field or isn't valid JSON" {
  with_server_on(sample_file(), () => {
    names = ["p", "q", "r"]
    for name in names { _ = send("a", piece(name, "F200 2015-01-01 5")) }
    wait(9m)
    for request in [
      `{"report":"p","target_date":"2020-01-01","page":1,"year":2008}`,
      `{"report":"q","target_date":"2020-01-01","page":1,"page":1}`,
      `{"report":"r","target_date":"2020-01-01","page":1`,
    ] {
      expect gist(send("a", request)) == "bad_request"
    }

    wait(61s)
    expect names.map(name => gist(send("a", question(name, "2020-01-01"))))
      == ["total 5", "unknown_report", "unknown_report"]
  })
}

test "a request that lacks its token doesn't keep a report" {
  with_server(() => {
    _ = send_with_token("desk", report_a)
    wait(9m)
    expect gist(send_from("desk", totals_of_a)) == "token_needed"
    wait(1m)
    expect gist(send_with_token("desk", totals_of_a)) == "unknown_report"
  })
}

test "a full piece is refused if its token takes it over 4,096 bytes, and stores nothing" {
  with_server(() => {
    row = `{"code":"F100","date":"2008-01-01","count":1}`
    full = `{"report":"supplies-2008","level":"facility","piece":1,"pieces":1,"rows":[`
      + "{"{row},".repeat(86)}{row}]}"
    expect full.size == 4077 and gist(send_from("desk", full)) == "token_needed"

    refusal = send_with_token("desk", full)
    expect gist(refusal) == "too_large" and refusal.contains("4,096 bytes")
    expect gist(send_with_token("desk", question("supplies-2008", "2009-01-01")))
      == "unknown_report"
    expect gist(send_with_token("desk", full.replace("[{row},", "["))) == "stored"
  })
}

test "a request of over 4,096 bytes is refused with its id, after the token check" {
  with_server(() => {
    request = `{"id":7,"code":"F1","date":"2015-01-01","target_date":"2020-01-01"}`
    for (size, outcome) in [(4096, "resolved"), (4097, "too_large"), (65_507, "too_large")] {
      reply = send("a", request.pad_end(size))
      expect gist(reply) == outcome and json.parse(reply).at("id").as_int() == 7
      expect gist(send_from("desk", request.pad_end(size))) == "token_needed"
    }

    expect send("a", "x".repeat(5000)) == ""
    expect send("a", `{"status":"stored"}`.pad_end(5000)) == ""
  })
}

type DatagramSize = Int where 0 <= it <= 65_507

test "a tool that repeats its token gets a final reply, whatever its request's size and faults" (
  size: DatagramSize,
  junk: Text,
) {
  with_server(() => {
    for start in [report_a, totals_of_a, `{"code":"F1"}`, "\{{junk.first_bytes(100)}"] {
      // No valid request is shorter than `totals_of_a`.
      bare = start + " ".repeat(max(max(size, totals_of_a.size) - start.size, 0))
      challenge = send_from("desk", bare)
      expect gist(challenge) == "token_needed" and challenge.size <= bare.size

      request = with_token(bare, challenge)
      outcome = gist(send_from("desk", request.first_bytes(65_507)))
      expect outcome != "no reply" and outcome != "token_needed"
      expect (outcome == "too_large") == (request.size > 4096)
    }
  })
}

test "a request that's too long doesn't keep a report" {
  with_server(() => {
    _ = send("a", report_a)
    wait(9m)
    for request in [totals_of_a[..], report_a] {
      expect gist(send("a", request.pad_end(4097))) == "too_large"
    }

    wait(1m)
    expect gist(send("a", totals_of_a)) == "unknown_report"
  })
}

test "a report is forgotten on a restart, but not when the clock is set" {
  with_server(() => {
    _ = send("a", report_a)
    move_clock(1h)
    expect gist(send("a", totals_of_a)) == "total 5"
    kill()
    start(arguments)
    expect gist(send("a", totals_of_a)) == "unknown_report"
  })
}

test "of the pieces that are sent at once, just one counts for each number" {
  with_server(() => {
    requests = [
      piece("a", "F1 2005-01-01 1", 1, 2),
      piece("a", "F1 2005-01-01 2", 1, 2),
      piece("a", "F1 2005-01-01 10", 2, 2),
      piece("a", "F1 2005-01-01 10", 2, 2),
      totals_of_a,
    ]
    replies = simulate(
      only: [],
      () => tasks.map_index(requests.size, i => gist(send("client-{i}", requests[i]))),
    )
    expect replies[..2].sorted() == ["conflict", "stored"] and replies[2..4] == ["stored", "stored"]

    total = if replies[0] == "stored" { "total 11" } else { "total 12" }
    expect ["unknown_report", "incomplete", total].has(replies[4])
    expect gist(send("a", totals_of_a)) == total
  })
}
