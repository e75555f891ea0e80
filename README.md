# Health Facility Code Crosswalk

A UDP server that translates facility and district codes between dates, forward or back. It follows
a history of openings, closings, renamings, transfers, mergers and splits, and divides a count by
the recorded shares, so that old reports stay comparable.

## Running it

    stet build
    tmp/main --listen 127.0.0.1:9000 --history sample/history.csv

The sample is made up. The history is read once, so restart the server after you edit it. The exit
code is 0 after SIGTERM, 2 for a bad option or history, and 1 if the socket fails.

To ask where 101 supplies that F100 reported in 2008 belong in 2020, in bash:

    exec 3<>/dev/udp/127.0.0.1/9000
    echo '{"code":"F100","date":"2008-01-01","target_date":"2020-01-01","count":101}' >&3
    dd bs=65507 count=1 status=none <&3

The reply, shortened:

    {"status":"resolved","level":"facility",
     "source":{"code":"F100","name":"Rango Health Centre","district":"D24","district_name":"Huye"},
     "matches":[{"code":"F200",…,"count":61},{"code":"F201",…,"count":40}],
     "unmatched":[],"unresolved":[],
     "changes":[{"date":"2010-07-01","change":"split","from":{…},"to":{…},"share":60,"count":61},…]}

## The protocol

A request is one JSON object in one datagram, of up to 4,096 bytes, and so is its reply, of up to
65,507. Datagrams can be lost, so ask again if no reply comes. That's always safe.

| Request field | |
|-|-|
| `code`, `date` | The code, as a string, and the date of the report that used it |
| `target_date` | The date to translate it to |
| `count` | Optional. A whole number from 0 to 2^63 - 1 |
| `level` | `facility` or `district`. Only needed if one of each had the code on that date |
| `id` | Optional. An integer that's copied to the reply |
| `token` | Needed from another machine. See `token_needed` |

| Reply `status` | |
|-|-|
| `resolved` | An answer |
| `unresolved` | An answer that crossed a split with no recorded shares |
| `refused` | Has a `message`, and an `error`: `bad_request`, `unknown_code`, `not_in_use` (on `date`), `ambiguous_code` or `too_large` |
| `token_needed` | Send the request again with this reply's `token`. It's good for your IP address for at least an hour, or until the server restarts. Loopback needs none |

An answer has the `source` that the code stood for, the `changes` in the order that they were
crossed, and three lists, whose amounts together add up to the count:

- `matches` has the facilities or districts on the target date. A facility comes with its district.
- `unmatched` has those with no counterpart then. The `reason` is `closed` or `not_yet_open`.
- `unresolved` has the splits with no shares, each with the amount that's held up there.

The codes beyond an unresolved split are still listed, but with `at_least` in place of `count`. That's
their part of what isn't held up. If it was rounded up at a later split, it can be a little more than
they'd get once the missing shares are recorded.

## The history file

It's a UTF-8 CSV file with these columns, and one row for each link from an old code to a new one.
See sample/history.csv. Each row is one line, so a cell can't have a line break, even in quotes.

| Column | |
|-|-|
| `date` | The first day on which the change holds, as YYYY-MM-DD |
| `level` | `facility` or `district` |
| `change` | `open`, `close`, `rename` (a new code or name), `transfer` (of a facility to another district), `merge` or `split` |
| `from` | The code on the day before. Empty for an opening |
| `to`, `name`, `district` | The code, the name and a facility's district from that day on. Empty for a closing |
| `share` | In a split, this part's weight, as a whole number: 60 and 40 mean the same as 3 and 2 |
| `back_share` | In a merger, this member's weight, for translating back in time |

- Rows can be in any order, and those of one date happen at once, so codes can be swapped.
- A split has a row for each part, and a merger for each member, including one that keeps its code.
  To redraw borders, give a `split` row the same `to` as other rows.
- A split or a merger has all of its shares, or none.
- When a district changes, a facility with no row of that date follows it to its only successor,
  whatever that one's code and name. If the district is split, the facility follows only the part
  that keeps both the code and the exact name that the district had on the day before. That part may
  also take in pieces of other districts. Answers show either as a `district_change`.
- If there's no such successor or part, each of the district's facilities needs a row of that date,
  whatever the shares, or the history is refused.
- A part with the same code and name is taken to be the same district, however small its share. So
  give a row to each facility that went to another part.

## What's proved, and what's tested

The proofs run from the file's rows, once they've been read, to the reply, before it's written as
JSON. They don't show that a valid history is accepted, or that an answer fits in a datagram.

Proved of any history that's accepted:

- It has all that its rows say, with their codes, dates, names, districts and shares. The only other
  change is a facility that follows its district as described above, and no row of that date has
  that facility's code.
- A facility that's in a district when it changes has a row of that date, or goes on in one of that
  district's own successors, and not in one that just has its code. After a split, that successor
  has the same code and name.
- A change holds from its row's date on, and not before.
- A reused code's holders are kept apart. Nothing leads from one that was closed to a later one, or
  from one that was opened to an earlier one, in either direction.
- It doesn't contradict itself in any of these ways. A code has two holders at one level, changes
  while it isn't in use, or changes twice in a day. A facility's district isn't in use. A merger's
  rows disagree on its name or district. A split or a merger has just some of its shares, or only 0s.

Proved of any answer:

- It starts from the only facility or district that held the code on the request's date, at the
  level that was asked for.
- It follows every recorded change from there toward the target date, once, and no others. It lists
  each place where the count comes to rest, once.
- Its amounts are whole numbers, none is negative, and they add up to the count.
- At each split, all that has arrived is divided together. Each part goes to the code whose share it
  is, and is less than 1 from that share.
- A split without shares carries none of the count, and is listed as unresolved. Nothing else is
  listed there, and the status is `unresolved` just when something is. Every amount beyond such a
  split is an `at_least`, and no other is.
- Every match was in use on the target date, and so was its district.
- Each code, name and amount is shown as it was found, and so is each change's kind, date and share.

Proved of any request that's been read: `unknown_code`, `not_in_use` and `ambiguous_code` are given
just when they're true. Otherwise it's answered, unless it's refused as `too_large`.

Proved of the socket: handling a datagram sends at most one reply, to its sender, and nothing else
sends any. A sender that the token check doesn't admit gets no more bytes than it sent.

Only tested:

- Reading the CSV, with no line lost and no space left around a cell, and refusing a row that has the
  wrong cells for its change.
- That a valid history is accepted, that a `rename` which moves a facility is refused, and the line
  and the message of a refusal.
- Which part gets the odd 1 in rounding, the order of an answer's lists, its `id` and `level`, and
  the `reason` and `date` of a part with no match.
- Reading and writing JSON, and when a request is refused as `bad_request` or `too_large`.
- The token check, and that a sender who passes it is answered.
- That the server handles each datagram once, and passes the file, the request, its sender and the
  time to the proved code.

Whole replies are compared with a plain model, on generated histories that have every kind of change
at both levels. The same histories are tried with a slip in a row, and have to be refused just when
the model refuses them. A script runs the built server on 50,000 facilities.

Indexes, overflow and the `where` rules on types are checked at run time. A failure would end only
that request or, during loading, stop the server from starting.

## The code

In src/, rows.stet and load.stet turn the file into the holders and links of history.stet, and
agreement.stet says what it means for those to agree with the file. translate.stet carries a count
along them. protocol.stet and tokens.stet make the replies, and main.stet has the socket.

The lemmas are in src/proofs/. model.tests is the plain model, plans.tests makes the histories, and
generated.tests compares the server with the model on them.
