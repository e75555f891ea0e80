# Health Facility Code Crosswalk

This UDP server translates the codes of health facilities and districts from one date to another,
forward or back. It's for analysts at Rwanda's health ministry, who receive reports that are labeled
with the codes of different years, and need to compare them.

An analyst's tool sends one code or a whole report, with counts such as supplies delivered. The server
follows a history of openings, closings, renamings, transfers, mergers and splits, and divides each
count by the recorded shares. It replies with the facilities and districts where the counts belong on
the target date.

## Running it

Build the server, and start it on the sample history, which is made up:

    stet build
    tmp/main --listen 127.0.0.1:9000 --history sample/history.csv

The history is read once, so restart the server after you edit it. The exit code is 0 after SIGTERM,
2 for a bad option or history, and 1 if the socket fails.

Run the examples in bash, in another terminal. Both use this function, which sends a request and
prints its reply:

    ask() { { echo "$1" >&3; dd bs=65507 count=1 status=none <&3; echo; } 3<>/dev/udp/127.0.0.1/9000; }

### One code

This asks where 101 supplies that F100 reported in 2008 belong in 2020:

    ask '{"code":"F100","date":"2008-01-01","target_date":"2020-01-01","count":101}'

F100 was split 60:40 in 2010, so F200 gets 61 and F201 gets 40. Here is the reply, shortened:

    {"status":"resolved","level":"facility",
     "source":{"code":"F100","name":"Rango Health Centre","district":"D24","district_name":"Huye"},
     "matches":[{"code":"F200",…,"count":61},{"code":"F201",…,"count":40}],
     "unmatched":[],"unresolved":[],
     "changes":[{"date":"2010-07-01","change":"split","from":{…},"to":{…},"share":60,"count":61},…]}

### A whole report

This sends a report of three rows in two pieces, and then asks for its totals in 2020:

    ask '{"report":"supplies","level":"facility","piece":1,"pieces":2,"rows":[{"code":"F100","date":"2008-01-01","count":101},{"code":"F101","date":"2008-01-01","count":6}]}'
    ask '{"report":"supplies","level":"facility","piece":2,"pieces":2,"rows":[{"code":"F100","date":"2015-01-01","count":7}]}'
    ask '{"report":"supplies","target_date":"2020-01-01","page":1}'

Here are the three replies, with the last one shortened:

    {"status":"stored","missing":[2]}
    {"status":"stored","missing":[]}
    {"status":"resolved","page":1,"pages":1,"level":"facility","total":114,
     "matches":[{"code":"F100","name":"Ndora Health Post",…,"count":7},{"code":"F200",…,"count":61},
                {"code":"F201",…,"count":40},{"code":"F202",…,"count":6}],
     "unmatched":[],"unresolved":[],"rejected":[],
     "districts":[{"code":"D22","name":"Gisagara","count":7},{"code":"D24","name":"Huye","count":107}]}

The district totals are in `districts`: Gisagara has 7, and Huye has 107. By 2015, the code F100 had
been given to a new facility in Gisagara, so its two rows count in different places.

## The protocol

A request is one JSON object in one datagram, of up to 4,096 bytes, and so is its reply, of up to
65,507. Datagrams can be lost, so ask again if no reply comes. That's always safe.

The 4,096 bytes include the `token`, so leave room for it. A longer request, of up to 65,507 bytes,
has the token check like any other, and is then refused as `too_large`, whatever else is wrong with
it. It stores nothing, and doesn't start a report's ten minutes again.

### Translating one code

| Request field | |
|-|-|
| `code`, `date` | The code, as a string, and the date of the report that used it |
| `target_date` | The date to translate it to |
| `count` | Optional. A whole number from 0 to 2^63 - 1 |
| `level` | `facility` or `district`. Only needed if one of each had the code on that date |
| `id` | Optional. An integer that's copied to the reply |
| `token` | Needed from another machine. See `token_needed` |

| Reply `status` | |
|-|-|
| `resolved` | An answer |
| `unresolved` | An answer that crossed a split with no recorded shares |
| `refused` | Has a `message`, and an `error`: `bad_request`, `unknown_code`, `not_in_use` (on `date`), `ambiguous_code` or `too_large` |
| `token_needed` | Send the request again with this reply's `token`. It's good for your IP address for at least an hour, or until the server restarts. Loopback needs none |

An answer has the `source` that the code stood for, the `changes` in the order that they were
crossed, and three lists, whose amounts together add up to the count:

- `matches` has the facilities or districts on the target date. A facility comes with its district.
- `unmatched` has those with no counterpart then. The `reason` is `closed` or `not_yet_open`.
- `unresolved` has the splits with no shares, each with the amount that's held up there.

The codes beyond an unresolved split are still listed, but with `at_least` in place of `count`. That's
their part of what isn't held up. If it was rounded up at a later split, it can be a little more than
they'd get once the missing shares are recorded.

### Translating a whole report

Send the report in 1 to 1,000 numbered pieces, in any order. The reply to each has the status
`stored`, and `missing` has the numbers of the pieces that are still to come. Sending the same values
again changes nothing.

| Field of a piece | |
|-|-|
| `report` | A name that you choose |
| `level` | `facility` or `district` |
| `piece`, `pieces` | This piece's number, from 1, and how many the report has |
| `rows` | A list of rows, each with a `code`, its `date` and a `count` |

Once no piece is missing, ask for the totals on any date.

| Field of a request for totals | |
|-|-|
| `report` | The report's name |
| `target_date` | The date to translate it to |
| `page` | The page of the answer, from 1 |
| `include_closed` | Optional. See "Counting closed facilities" |

Every other field in these two tables is required, and `id` and `token` work as above.

The report's name belongs to your IP address. The report is forgotten on a restart, or after ten
minutes in which you made no request about it.

| `error` of a refusal | |
|-|-|
| `bad_request` | The request is malformed, or its `page` is out of range |
| `conflict` | The piece differs from the stored one, or from the report's `level` or `pieces` |
| `full` | The piece is new, and the server already holds 20,000 |
| `unknown_report` | Your address has no report of that name |
| `incomplete` | Some pieces are still to come. They're listed in `missing` |
| `too_large` | The request is over 4,096 bytes, the counts add up to over 2^63 - 1, or one entry of the answer is too long for a datagram |

A refused piece stores nothing. Each row starts from whoever held its code, at the report's level,
on its own date. All that reaches a split, from any rows, is added up and divided once.

| Answer field | |
|-|-|
| `status` | `unresolved` if anything in the report is unresolved or rejected, and otherwise `resolved` |
| `page`, `pages` | A long answer comes in pages, which always break at the same places. Ask for each, in any order, and join their lists |
| `level`, `total` | The report's level, and the sum of all its rows. Like `status`, they're the same on each page |
| `matches`, `unmatched`, `unresolved` | As above, with one entry for each place where amounts come to rest. It's an `at_least` if any of them is |
| `rejected` | The rows whose code is `unknown_code` or `not_in_use`, each with its `piece`, `row` (from 1), `code`, `count` and `error` |
| `districts` | In a report of facilities, each district that has a match or is named by a `counted_in`, with its `code`, `name` and the sum of those entries |

Over all the pages, `matches`, `unmatched`, `unresolved` and `rejected` add up to `total`. Lists are
sorted by code, as text, and then by date, but `rejected` by piece and row.

An amount that's held up at an unresolved split is added to a district's sum if every chain of changes
from that split ends at a match in that district. The split's entry then has `counted_in`, the
district's code. Otherwise the amount is in no district, and each district that such a chain reaches
has `at_least` in place of `count`.

### Counting closed facilities

A closed facility is in no district's sum, unless the request for totals has `include_closed`. F201
closed in 2022, so this gives Huye 107 for the report above, where it would otherwise have 67:

    ask '{"report":"supplies","target_date":"2023-01-01","page":1,"include_closed":true}'

Give it with every page. `false` is the same as leaving it out, and in a report of districts it
changes nothing. In a report of facilities:

- The amount of each `unmatched` entry that's `closed` is added to the district that the facility was
  in when it closed. The entry stays in `unmatched` and gains `counted_in`, the code of that sum in
  `districts`. The district is listed even if it has no match.
- If that district has changed since, the amount follows it as an open facility with no row would:
  to its only successor, or to the part of a split that keeps its code and its name. So `counted_in`
  can differ from the entry's `district`.
- If a split has no such part, the facility could lie in any of its parts, whatever the shares, and
  each is followed on in the same way. If all end in one district, the amount counts there.
- If they end in several, or any ends in a district's closing, the entry is in no sum and has no
  `counted_in`, like one that's `not_yet_open`. Each listed district that it could lie in then has
  `at_least`, even if the amount is 0. That alone lists no district.
- A chain from an unresolved split that ends at a closed facility with a `counted_in` is treated like
  one that ends at a match in that district.
- The status, `total`, `matches` and `rejected` are the same as without it.

## The history file

It's a UTF-8 CSV file with these columns, and one row for each link from an old code to a new one.
See sample/history.csv. Each row is one line, which ends in LF or CR LF, so a cell can't have an LF
or a CR, even in quotes. None of these columns may be repeated. Any others are ignored, even if they
share a name.

| Column | |
|-|-|
| `date` | The first day on which the change holds, as YYYY-MM-DD |
| `level` | `facility` or `district` |
| `change` | `open`, `close`, `rename` (a new code or name), `transfer` (of a facility to another district), `merge` or `split` |
| `from` | The code on the day before. Empty for an opening |
| `to`, `name`, `district` | The code, the name and a facility's district from that day on. Empty for a closing |
| `share` | In a split, this part's weight, as a whole number: 60 and 40 mean the same as 3 and 2 |
| `back_share` | In a merger, this member's weight, for translating back in time |

- Rows can be in any order, and those of one date happen at once, so codes can be swapped.
- A split has a row for each part, and a merger for each member, including one that keeps its code.
  To redraw borders, give a `split` row the same `to` as other rows.
- A split or a merger has all of its shares, or none.
- When a district changes, a facility with no row of that date follows it to its only successor,
  whatever that one's code and name. If the district is split, the facility follows only the part
  that keeps both the code and the exact name that the district had on the day before. That part may
  also take in pieces of other districts. Answers show either as a `district_change`.
- If there's no such successor or part, each of the district's facilities needs a row of that date,
  whatever the shares, or the history is refused.
- A part with the same code and name is taken to be the same district, however small its share. So
  give a row to each facility that went to another part.
- A facility's `split` row may name any district that's in use.
- A history that contradicts itself is refused. So a code can't have two holders at one level, or
  change while it isn't in use. A facility's district has to be in use, and a merger's rows have to
  agree on its name and district.

## Limits

- A corrected report needs a new name. Under the old one, an unchanged piece gets `"missing":[]`,
  which may be about the old report, and so may the totals.
- Rounding small counts can lean one way throughout a district's sum. If 20 facilities with a count of
  1 are each split 60:40 across one border, the two districts get 20 and 0, and not 12 and 8.
- The history can't say which part of a split district an already closed facility lay in, since that
  facility can't have a row. "Counting closed facilities" says where it's counted.

## What's proved, and what's only tested

`stet prove --thorough` checks the proofs, and `stet test --thorough --scripts` runs the tests.

### Proved

The proofs start from the file's rows and the request, once they've been read. They end at the answer
about one code, or at a report's totals, before either is written out.

- **A history that's accepted says what its rows say,** and doesn't contradict itself. Its only other
  changes are facilities that follow their districts, as described above.
- **A reused code's holders are kept apart.** A count starts from whoever held its code on its date,
  and follows every recorded change toward the target date, and no others. Every match was in use
  then. `unknown_code`, `not_in_use` and `ambiguous_code` are given just when they're true.
- **Nothing is lost or invented.** The amounts are whole numbers, none is negative, and they add up to
  the count. Over all of a report's pages, they add up to `total`, which is the sum of its rows.
- **No count is divided by a guess.** A split divides all that reaches it together, and each part is
  less than 1 from its share. Without shares, it carries nothing and is listed as unresolved, and
  every amount beyond it is an `at_least`.
- **A district's sum is that of its matches and of the entries that are counted in it.** An entry is
  only counted in a district if it can't end up anywhere else. A listed district is an `at_least` if
  it leaves out an unresolved split that could add to it or, with `include_closed`, a closed facility
  that could lie in it.
- **A report is private to its sender's address, and each piece counts once.** One that's refused or
  sent again changes no piece. The store never has more than 20,000, and only forgets a report that
  it has recorded as idle for ten minutes. A request of over 4,096 bytes stores nothing.
- **A datagram gets at most one reply, which goes to its sender.** A sender that the token check
  doesn't admit gets no more bytes than it sent, and reaches no report.

### Only tested

- Reading the CSV file is only tested. That includes that no line is lost, that a valid history is
  accepted, that a malformed row or a `rename` that moves a facility is refused, and the messages.
- So are reading and writing JSON, telling a request's kind, the token check, most refusals as
  `bad_request` or `too_large`, and passing each request, its sender and the time to the proved code.
- So is laying out a report's pages: that each entry and district sum is copied rightly, that each
  page fits in a datagram, the report's status, and that an answer kept for later pages isn't stale.
- So are an answer's details: which part gets the odd 1 in rounding, the order of its lists, its `id`
  and `level`, the `reason` and `date` of a part with no match, and the entries for a row of 0.
- In the district sums, it's only tested that every district with a match is listed, that a split is
  counted whenever it can be, that no `at_least` is needless, and that a `count` stays the same when
  shares are recorded later.

The tests compare whole replies with plain models, on generated histories and reports. A script runs
the built server on 50,000 facilities, with reports of 1,000 pieces, and fills its store.

Indexes, overflow and the `where` rules on types are checked at run time. A failure would end only
that request or, during loading, stop the server from starting.

## The code

The modules are in src/. Each imports only those that come before it in this table.

| Modules | Their job |
|-|-|
| history, rows, agreement, load | They turn the file into holders of codes, and links between them. agreement.stet says what it means for those to agree with the file. |
| sources, translate | They find who held a code, and carry counts along the links from there. |
| pieces, closed, districts, totals | They add up a report's rows, by facility and by district. |
| parts, pages | They lay out an answer's entries, and a report's pages. |
| reports | It stores each sender's pieces. |
| refusals, requests | They say why a request can be refused, and which kind a request is. |
| code_protocol, report_protocol | They answer requests about one code, and about a report. |
| tokens, protocol, main | They check a sender's token, route its request, and use the socket. |

The lemmas are in src/proofs/. Among the tests, fixtures.tests and client.tests have the shared helpers.
model.tests is the plain model, plans.tests makes the histories, and generated.tests compares the
server with the model on them. report_model.tests and generated_reports.tests do the same for reports.
The models and the spec functions look like the code on purpose, so don't merge them with it.
