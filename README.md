# Health Facility Code Crosswalk

A UDP server that translates facility and district codes between dates, forward or back. It follows
a history of openings, closings, renamings, transfers, mergers and splits, and divides a count by
the recorded shares, so that old reports stay comparable. It translates one code at a time, or a
whole report, with totals by facility and district.

## Running it

    stet build
    tmp/main --listen 127.0.0.1:9000 --history sample/history.csv

The sample is made up. The history is read once, so restart the server after you edit it. The exit
code is 0 after SIGTERM, 2 for a bad option or history, and 1 if the socket fails.

To ask where 101 supplies that F100 reported in 2008 belong in 2020, in bash:

    exec 3<>/dev/udp/127.0.0.1/9000
    echo '{"code":"F100","date":"2008-01-01","target_date":"2020-01-01","count":101}' >&3
    dd bs=65507 count=1 status=none <&3

The reply, shortened:

    {"status":"resolved","level":"facility",
     "source":{"code":"F100","name":"Rango Health Centre","district":"D24","district_name":"Huye"},
     "matches":[{"code":"F200",…,"count":61},{"code":"F201",…,"count":40}],
     "unmatched":[],"unresolved":[],
     "changes":[{"date":"2010-07-01","change":"split","from":{…},"to":{…},"share":60,"count":61},…]}

## The protocol

A request is one JSON object in one datagram, of up to 4,096 bytes, and so is its reply, of up to
65,507. Datagrams can be lost, so ask again if no reply comes. That's always safe.

The 4,096 bytes include the `token`, so leave room for it. A longer request, of up to 65,507 bytes,
has the token check like any other, and is then refused as `too_large`, whatever else is wrong with
it. It stores nothing, and doesn't start a report's ten minutes again.

### Translating one code

| Request field | |
|-|-|
| `code`, `date` | The code, as a string, and the date of the report that used it |
| `target_date` | The date to translate it to |
| `count` | Optional. A whole number from 0 to 2^63 - 1 |
| `level` | `facility` or `district`. Only needed if one of each had the code on that date |
| `id` | Optional. An integer that's copied to the reply |
| `token` | Needed from another machine. See `token_needed` |

| Reply `status` | |
|-|-|
| `resolved` | An answer |
| `unresolved` | An answer that crossed a split with no recorded shares |
| `refused` | Has a `message`, and an `error`: `bad_request`, `unknown_code`, `not_in_use` (on `date`), `ambiguous_code` or `too_large` |
| `token_needed` | Send the request again with this reply's `token`. It's good for your IP address for at least an hour, or until the server restarts. Loopback needs none |

An answer has the `source` that the code stood for, the `changes` in the order that they were
crossed, and three lists, whose amounts together add up to the count:

- `matches` has the facilities or districts on the target date. A facility comes with its district.
- `unmatched` has those with no counterpart then. The `reason` is `closed` or `not_yet_open`.
- `unresolved` has the splits with no shares, each with the amount that's held up there.

The codes beyond an unresolved split are still listed, but with `at_least` in place of `count`. That's
their part of what isn't held up. If it was rounded up at a later split, it can be a little more than
they'd get once the missing shares are recorded.

### Translating a whole report

Send the report in 1 to 1,000 numbered pieces, in any order. Every field here is required, and `id`
and `token` work as above.

    {"report":"a","level":"facility","piece":1,"pieces":2,"rows":[{"code":"F100","date":"2008-01-01","count":1}]}

The reply's status is `stored`, and `missing` has the numbers of the pieces that are still to come.
Sending the same values again changes nothing. Once none is missing, ask for the totals on any date:

    {"report":"a","target_date":"2020-01-01","page":1}

The report's name belongs to your IP address. The report is forgotten on a restart, or after ten
minutes in which you made no request about it.

| `error` of a refusal | |
|-|-|
| `bad_request` | The request is malformed, or its `page` is out of range |
| `conflict` | The piece differs from the stored one, or from the report's `level` or `pieces` |
| `full` | The piece is new, and the server already holds 20,000 |
| `unknown_report` | Your address has no report of that name |
| `incomplete` | Some pieces are still to come. They're listed in `missing` |
| `too_large` | The request is over 4,096 bytes, the counts add up to over 2^63 - 1, or one entry of the answer is too long for a datagram |

A refused piece stores nothing. Each row starts from whoever held its code, at the report's level,
on its own date. All that reaches a split, from any rows, is added up and divided once.

| Answer field | |
|-|-|
| `status` | `unresolved` if anything in the report is unresolved or rejected, and otherwise `resolved` |
| `page`, `pages` | A long answer comes in pages. Ask for each, in any order, and join their lists |
| `level`, `total` | The report's level, and the sum of all its rows. Like `status`, they're the same on each page |
| `matches`, `unmatched`, `unresolved` | As above, with one entry for each place where amounts come to rest. It's an `at_least` if any of them is |
| `rejected` | The rows whose code is `unknown_code` or `not_in_use`, each with its `piece`, `row` (from 1), `code`, `count` and `error` |
| `districts` | In a report of facilities, each district that has a match or is named by a `counted_in`, with its `code`, `name` and the sum of those entries |

Over all the pages, `matches`, `unmatched`, `unresolved` and `rejected` add up to `total`. Lists are
sorted by code, as text, and then by date, but `rejected` by piece and row.

An amount that's held at an unresolved split is added to a district's sum if every chain of changes
from that split ends at a match in that district. The split's entry then has `counted_in`, the
district's code. Otherwise the amount is in no district, and each district that such a chain reaches
has `at_least` in place of `count`.

### Counting closed facilities

A closed facility is in no district's sum, unless the request for totals has `include_closed`:

    {"report":"a","target_date":"2023-01-01","page":1,"include_closed":true}

Give it with every page. `false` is the same as leaving it out, and in a report of districts it
changes nothing. In a report of facilities:

- The amount of each `unmatched` entry that's `closed` is added to the district that the facility was
  in when it closed. The entry stays in `unmatched` and gains `counted_in`, the code of that sum in
  `districts`. The district is listed even if it has no match.
- If that district has changed since, the amount follows it as an open facility with no row would:
  to its only successor, or to the part of a split that keeps its code and its name. So `counted_in`
  can differ from the entry's `district`.
- If a split has no such part, the facility could lie in any of its parts, whatever the shares, and
  each is followed on in the same way. If all end in one district, the amount counts there.
- If they end in several, or any ends in a district's closing, the entry is in no sum and has no
  `counted_in`, like one that's `not_yet_open`. Each listed district that it could lie in then has
  `at_least`, even if the amount is 0. That alone lists no district.
- A chain from an unresolved split that ends at a closed facility with a `counted_in` is treated like
  one that ends at a match in that district.
- The status, `total`, `matches` and `rejected` are the same as without it.

## The history file

It's a UTF-8 CSV file with these columns, and one row for each link from an old code to a new one.
See sample/history.csv. Each row is one line, which ends in LF or CR LF, so a cell can't have an LF
or a CR, even in quotes. None of these columns may be repeated. Any others are ignored, even if they
share a name.

| Column | |
|-|-|
| `date` | The first day on which the change holds, as YYYY-MM-DD |
| `level` | `facility` or `district` |
| `change` | `open`, `close`, `rename` (a new code or name), `transfer` (of a facility to another district), `merge` or `split` |
| `from` | The code on the day before. Empty for an opening |
| `to`, `name`, `district` | The code, the name and a facility's district from that day on. Empty for a closing |
| `share` | In a split, this part's weight, as a whole number: 60 and 40 mean the same as 3 and 2 |
| `back_share` | In a merger, this member's weight, for translating back in time |

- Rows can be in any order, and those of one date happen at once, so codes can be swapped.
- A split has a row for each part, and a merger for each member, including one that keeps its code.
  To redraw borders, give a `split` row the same `to` as other rows.
- A split or a merger has all of its shares, or none.
- When a district changes, a facility with no row of that date follows it to its only successor,
  whatever that one's code and name. If the district is split, the facility follows only the part
  that keeps both the code and the exact name that the district had on the day before. That part may
  also take in pieces of other districts. Answers show either as a `district_change`.
- If there's no such successor or part, each of the district's facilities needs a row of that date,
  whatever the shares, or the history is refused.
- A part with the same code and name is taken to be the same district, however small its share. So
  give a row to each facility that went to another part.
- A facility's `split` row may name any district that's in use.

## Limits

- A corrected report needs a new name. Under the old one, an unchanged piece gets `"missing":[]`,
  which may be about the old report, and so may the totals.
- Rounding small counts can lean one way throughout a district's sum. If 20 facilities with a count of
  1 are each split 60:40 across one border, the two districts get 20 and 0, and not 12 and 8.
- The history can't say which part of a split district an already closed facility lay in, since that
  facility can't have a row. "Counting closed facilities" says where it's counted.

## What's proved, and what's tested

The proofs start from the file's rows and the request, once they've been read. For one code, they end
at the reply, before it's written as JSON. For a report, they end at its totals. Copying those onto
the pages is only tested, except that the pages are proved to add up to `total`. The proofs don't
show that a valid history is accepted, or that an answer fits in a datagram.

Proved of any history that's accepted:

- It has all that its rows say, with their codes, dates, names, districts and shares. The only other
  change is a facility that follows its district as described above, and no row of that date has
  that facility's code.
- A facility that's in a district when it changes has a row of that date, or goes on in one of that
  district's own successors, and not in one that just has its code. After a split, that successor
  has the same code and name.
- A change holds from its row's date on, and not before.
- A reused code's holders are kept apart. Nothing leads from one that was closed to a later one, or
  from one that was opened to an earlier one, in either direction.
- It doesn't contradict itself in any of these ways. A code has two holders at one level, changes
  while it isn't in use, or changes twice in a day. A facility's district isn't in use. A merger's
  rows disagree on its name or district. A split or a merger has just some of its shares, or only 0s.

Proved of any answer about one code:

- It starts from the only facility or district that held the code on the request's date, at the
  level that was asked for.
- It follows every recorded change from there toward the target date, once, and no others. It lists
  each place where the count comes to rest, once.
- Its amounts are whole numbers, none is negative, and they add up to the count.
- At each split, all that has arrived is divided together. Each part goes to the code whose share it
  is, and is less than 1 from that share.
- A split without shares carries none of the count, and is listed as unresolved. Nothing else is
  listed there, and the status is `unresolved` just when something is. Every amount beyond such a
  split is an `at_least`, and no other is.
- Every match was in use on the target date, and so was its district.
- Each code, name and amount is shown as it was found, and so is each change's kind, date and share.

Proved of any request about one code that's been read: `unknown_code`, `not_in_use` and
`ambiguous_code` are given just when they're true. Otherwise it's answered, unless it's refused as
`too_large`.

Proved of the stored reports:

- A request only reads or changes the reports of its sender's address, and none unless the token
  check admits it. Any request about a report may clear away others that have been idle too long.
- A request of over 4,096 bytes stores no piece, and doesn't start a report's ten minutes again.
- A piece is stored as it was read, and leaves every other piece alone. One that's refused or sent
  again changes no piece. `conflict`, `full` and `missing` are given just when they're true, and the
  store never has more than 20,000 pieces.
- A running server forgets a report just when its ten minutes have run out. That they start when its
  first piece is stored is only tested.
- Looking up a report gives each of its pieces once, or the numbers of those that are missing.
- Storing or forgetting a report can't crash the server.

Proved of any report's totals, once its pieces have been looked up:

- Each row's count starts from the holder of its code, at the report's level and on its own date. A
  row is only rejected if there's none, and then has its own `piece`, `row`, `code` and `count`, and
  the true `error`.
- From there, the rules above for following changes, dividing and unresolved splits hold for all the
  rows together, with no limit on the changes. Every match was in use on the target date.
- `total` is the sum of the rows. Over all the pages, `matches`, `unmatched`, `unresolved` and
  `rejected` add up to it. A report is refused for its sum just when that's over 2^63 - 1.

Proved of the district sums in a report of facilities:

- No district is listed twice. That every district with a match is listed is only tested.
- A listed district's sum is that of its matches, and of the closed facilities and unresolved splits
  that are counted in it. Each of those is counted in one district at most.
- An amount that's held at an unresolved split is only counted in a district if it can't end up
  anywhere else. If it's counted in none, each listed district that it could add to is an `at_least`.
- An unmatched facility is counted just when `include_closed` is true, it has closed by the target
  date, and it could lie in just one district then, and in none that has closed, as in "Counting
  closed facilities". It's counted in that district, which is in use then, and is listed.
- With `include_closed`, a listed district that a closed facility could lie in either counts it or is
  an `at_least`.

Proved of the socket: handling a datagram sends at most one reply, to its sender, and nothing else
sends any. A sender that the token check doesn't admit gets no more bytes than it sent.

Only tested:

- Reading the CSV, with no line lost and no space left around a cell, and refusing a row that has the
  wrong cells for its change, or a header that repeats a needed column.
- That a valid history is accepted, that a `rename` which moves a facility is refused, and the line
  and the message of a refusal.
- Which part gets the odd 1 in rounding, the order of an answer's lists, its `id` and `level`, and
  the `reason` and `date` of a part with no match.
- Reading and writing JSON, when a request is refused as `bad_request` or `too_large`, and what the
  message says.
- That a district's `count` stays the same when shares are recorded later, that a split is counted in
  a district whenever it can be, and that a district's sum isn't an `at_least` needlessly.
- That a row with a count of 0 still gets its entries.
- That `include_closed` changes no other part of an answer than those described above.
- Copying a report's totals onto its pages: that each entry is there once, in the right list, with
  its own code, name, district, amount and `counted_in`. That includes the district sums.
- A report's status, and that each page fits in a datagram and breaks at the same place for every
  request.
- That a report's requests, with their `level`, `target_date` and `include_closed`, are passed to the
  proved code, and that its outcomes become the right replies.
- That a long answer which is kept for its later pages is never out of date.
- The token check, and that a sender who passes it is answered.
- That the server handles each datagram once, and passes the file, the request, its sender and the
  time to the proved code.

Whole replies are compared with a plain model, on generated histories that have every kind of change
at both levels. The same histories are tried with a slip in a row, and have to be refused just when
the model refuses them. Generated reports are compared with a model too. A script runs the built
server on 50,000 facilities, with reports of 1,000 pieces, and fills its store.

Indexes, overflow and the `where` rules on types are checked at run time. A failure would end only
that request or, during loading, stop the server from starting.

## The code

In src/, rows.stet and load.stet turn the file into the holders and links of history.stet, and
agreement.stet says what it means for those to agree with the file. translate.stet carries a count
along them. protocol.stet and tokens.stet make the replies, and main.stet has the socket.

For whole reports, reports.stet stores the pieces, totals.stet and districts.stet add them up,
closed.stet finds where each closed facility could lie, pages.stet lays out the answer, and
report_protocol.stet makes the replies.

The lemmas are in src/proofs/. model.tests is the plain model, plans.tests makes the histories, and
generated.tests compares the server with the model on them. report_model.tests and
generated_reports.tests do the same for reports.
