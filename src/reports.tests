import ./fixtures { day }
import ./translate { Count }

fn id_of(name: Str, owner: u32 = 1) -> ReportId { ReportId { owner: :v4(owner), name } }

fn piece_of(number: PieceNumber, pieces: PieceNumber, count: Count = 1) -> Piece {
  Piece {
    level: :facility,
    number,
    pieces,
    rows: [ReportRow { code: "F1", date: day("2008-01-01"), count }],
  }
}

// Does what a request does.
fn Store.send(
  edit self,
  id: ReportId,
  piece: Piece,
  now: MonotonicTime = MonotonicTime.distant_past(),
) -> Outcome {
  @note_request(id, now)
  @add(id, piece, now)
}

test "pieces come in any order, and a repeat changes nothing" {
  var store = Store()
  expect store.send(id_of("a"), piece_of(3, 3)) == :stored([1, 2])
  expect store.send(id_of("a"), piece_of(1, 3)) == :stored([2])
  expect store.send(id_of("a"), piece_of(1, 3)) == :stored([2])
  expect store.send(id_of("a"), piece_of(2, 3)) == :stored([])
}

test "a piece that differs from its report is a conflict, and stores nothing" {
  var store = Store()
  first = piece_of(1, 3)
  _ = store.send(id_of("a"), first)
  before = copy store.slots
  for piece in [
    piece_of(1, 3, count: 2),
    Piece { ..first, rows: [] },
    Piece { ..first, rows: first.rows + first.rows },
    Piece { ..first, level: :district },
    Piece { ..piece_of(2, 3), level: :district },
    piece_of(2, 4),
  ] {
    expect store.send(id_of("a"), piece) == :conflict
    expect store.slots == before
  }
}

test "two addresses can use one name" {
  var store = Store()
  expect store.send(id_of("a", owner: 1), piece_of(1, 2)) == :stored([2])
  expect store.send(id_of("a", owner: 2), piece_of(2, 3)) == :stored([1, 3])
  expect store.send(id_of("a", owner: 1), piece_of(2, 2)) == :stored([])
}

test "a report is forgotten after ten minutes with no request about it from its sender" {
  var store = Store()
  start = Clock.monotonic()
  _ = store.send(id_of("a"), piece_of(1, 3), start)
  expect store.send(id_of("a"), piece_of(1, 4), start + 599s) == :conflict
  expect store.send(id_of("a"), piece_of(2, 3), start + 1198s) == :stored([3])

  // Neither of these is about the first report.
  store.note_request(id_of("b"), start + 1700s)
  store.note_request(id_of("a", owner: 2), start + 1700s)
  expect store.send(id_of("a"), piece_of(3, 3), start + 1798s) == :stored([1, 2])
}

test "a full store refuses only new pieces, until a report is forgotten" {
  var store = Store()
  start = Clock.monotonic()
  for report in 0..20 {
    received = Map.of_pairs(List.filled_by(999, i => (i + 1, piece_of(1, 1).rows)))
    store.slots[id_of("{report}")] = Slot {
      report: Report { level: :facility, pieces: 1000, received },
      last_used: start,
    }
  }

  for number in 1..=20 {
    expect store.send(id_of("last"), piece_of(number, 21), start + 1m) is :stored(_)
  }

  before = copy store.slots
  expect store.send(id_of("last"), piece_of(21, 21), start + 1m) == :full
  expect store.send(id_of("new", owner: 2), piece_of(1, 1), start + 1m) == :full
  expect store.send(id_of("last"), piece_of(20, 21), start + 1m) == :stored([21])
  expect store.send(id_of("last"), piece_of(20, 21, count: 2), start + 1m) == :conflict
  expect store.slots == before
  expect store.send(id_of("last"), piece_of(21, 21), start + 10m) == :stored([])
}
