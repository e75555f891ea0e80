// The pages of a long answer, and the answer that's kept for them.
import tasks
import ./client {
  error_of, neighbor, page_in, parts_in_words, piece, question, send, with_closed, with_field,
}
import ./fixtures { history_of }
import ./parts { Part }
import ./reports { Store }

with Reports = Store()

// A report of one row, whose district is split into a part for each name.
fn wide_split(names: [Text]) -> History {
  parts =
    List.filled_by(names.size, i => "2001-01-01,district,split,D,P{i.zero_pad(4)},{names[i]},,1")
  history = history_of("2000-01-01,district,open,,D,Whole\n{parts.join("\n")}")
  _ = send(piece("wide", "D 2000-01-01 {names.size}, X 2000-01-01 1", level: :district), history)
  history
}

test "a long answer comes in pages that fit, and that break at the same places for any id" {
  history = wide_split(List.filled(1200, "n".repeat(100)))
  var listed = List<Part>()
  for (number, id) in [(1, Int.min_value()), (2, 0), (3, 123_456)] {
    reply = send(with_field(question("wide", "2001-01-01", number), "\"id\":{id}"), history)
    expect reply.size <= max_datagram_size and reply.starts_with(`{"status":"unresolved"`)

    page = page_in(reply)
    expect page.id == id and page.page == number and page.pages == 3 and page.total == 1201
    expect page.lists.value.rejected.size == if number == 3 { 1 } else { 0 }
    listed.append(page.lists.value.matches)
  }

  expect parts_in_words(listed) == List.filled_by(1200, i => "P{i.zero_pad(4)}=1").join(", ")
}

test "a long answer is only given again for the same sender, report and target date" {
  history = wide_split(List.filled(3, "n".repeat(30_000)))
  request = question("wide", "2001-01-01")
  first = send(request, history)
  expect page_in(first).pages == 2
  expect error_of(send(request, history, neighbor)) == :unknown_report
  expect error_of(send(question("other", "2001-01-01"), history)) == :unknown_report
  expect parts_in_words(page_in(send(question("wide", "2000-01-01"), history)).lists.value.matches)
    == "D=3"
  expect send(request, history) == first

  // Another long answer takes its place.
  _ = send(piece("wide", "D 2000-01-01 6", level: :district), history, neighbor)
  expect page_in(send(request, history, neighbor)).total == 6
  expect send(request, history) == first

  // Its name is used again, once it's forgotten.
  _ = tasks.sleep(10m)
  expect error_of(send(request, history)) == :unknown_report
  _ = send(piece("wide", "D 2000-01-01 9", level: :district), history)
  expect page_in(send(request, history)).total == 9
}

test "a long answer is worked out once, even if the first page asked for is past its end" {
  history = wide_split(List.filled(3, "n".repeat(30_000)))
  expect error_of(send(question("wide", "2001-01-01", 3), history)) == :bad_request
  expect page_in(send(question("wide", "2001-01-01", 2), history)).page == 2
  expect Reports.find.calls.size == 1
}

test "an answer is refused if one of its entries is too long for a page" {
  longest = page_room() - `{"code":"P0000","name":"","count":1},`.size
  extra = each(0, 1)
  history = wide_split(["Short", "n".repeat(longest + extra)])
  reply = send(with_field(question("wide", "2001-01-01", 2), "\"id\":{Int.min_value()}"), history)
  expect reply.size <= max_datagram_size
  expect if extra == 0 { page_in(reply).page == 2 } else { error_of(reply) == :too_large }
}

test "a long answer with closed facilities is never given for one without, or the other way" {
  name = "n".repeat(30_000)
  rows = List.filled_by(
    3,
    i => "2000-01-01,facility,open,,F{i},{name},D\n2001-01-01,facility,close,F{i}",
  )
  history = history_of("2000-01-01,district,open,,D,Huye\n{rows.join("\n")}")
  _ = send(piece("a", "F0 2000-01-01 1, F1 2000-01-01 2, F2 2000-01-01 4"), history)
  request = question("a", "2002-01-01", 2)
  for is_included in [false, true, true, false] {
    lists = page_in(send(with_closed(request, "{is_included}"), history)).lists.value
    expect (parts_in_words(lists.unmatched), parts_in_words(lists.districts else []))
      == if is_included {
        ("F2=4 closed 2001-01-01 in D", "D=7")
      } else {
        ("F2=4 closed 2001-01-01", "")
      }
  }
}
