# Health Facility Code Crosswalk

A UDP server that translates facility and district codes between dates, forward or back. It follows
a history of openings, closings, renamings, transfers, mergers and splits, and divides a count by
the recorded shares, so that old reports stay comparable.

## Running it

    stet build
    tmp/main --listen 127.0.0.1:9000 --history sample/history.csv

The sample is made up. The history is read once, so restart the server after you edit it. The exit
code is 0 after SIGTERM, 2 for a bad option or history, and 1 if the socket fails.

To ask where 101 supplies that F100 reported in 2008 belong in 2020, in bash:

    exec 3<>/dev/udp/127.0.0.1/9000
    echo '{"code":"F100","date":"2008-01-01","target_date":"2020-01-01","count":101}' >&3
    dd bs=65507 count=1 status=none <&3

The reply, shortened:

    {"status":"resolved","level":"facility",
     "source":{"code":"F100","name":"Rango Health Centre","district":"D24","district_name":"Huye"},
     "matches":[{"code":"F200",…,"count":61},{"code":"F201",…,"count":40}],
     "unmatched":[],"unresolved":[],
     "changes":[{"date":"2010-07-01","change":"split","from":{…},"to":{…},"share":60,"count":61},…]}

## The protocol

A request is one JSON object in one datagram, of up to 4,096 bytes, and so is its reply, of up to
65,507. Datagrams can be lost, so ask again if no reply comes. That's always safe.

| Request field | |
|-|-|
| `code`, `date` | The code, as a string, and the date of the report that used it |
| `target_date` | The date to translate it to |
| `count` | Optional. A whole number from 0 to 2^63 - 1 |
| `level` | `facility` or `district`. Only needed if one of each had the code on that date |
| `id` | Optional. An integer that's copied to the reply |
| `token` | Needed from another machine. See `token_needed` |

| Reply `status` | |
|-|-|
| `resolved` | An answer |
| `unresolved` | An answer that crossed a split with no recorded shares |
| `refused` | Has a `message`, and an `error`: `bad_request`, `unknown_code`, `not_in_use` (on `date`), `ambiguous_code` or `too_large` |
| `token_needed` | Send the request again with this reply's `token`. It's good for your IP address for at least an hour, or until the server restarts. Loopback needs none |

An answer has the `source` that the code stood for, the `changes` in the order that they were
crossed, and three lists, whose amounts together add up to the count:

- `matches` has the facilities or districts on the target date. A facility comes with its district.
- `unmatched` has those with no counterpart then. The `reason` is `closed` or `not_yet_open`.
- `unresolved` has the splits with no shares, each with the amount that's held up there.

The codes beyond an unresolved split are still listed, but with `at_least` in place of `count`.

## The history file

It's a UTF-8 CSV file with these columns, and one row for each link from an old code to a new one.
See sample/history.csv.

| Column | |
|-|-|
| `date` | The first day on which the change holds, as YYYY-MM-DD |
| `level` | `facility` or `district` |
| `change` | `open`, `close`, `rename` (a new code or name), `transfer` (of a facility to another district), `merge` or `split` |
| `from` | The code on the day before. Empty for an opening |
| `to`, `name`, `district` | The code, the name and a facility's district from that day on. Empty for a closing |
| `share` | In a split, this part's weight, as a whole number: 60 and 40 mean the same as 3 and 2 |
| `back_share` | In a merger, this member's weight, for translating back in time |

- Rows can be in any order, and those of one date happen at once, so codes can be swapped.
- A split has a row for each part, and a merger for each member, including one that keeps its code.
  To redraw borders, give a `split` row the same `to` as other rows.
- A split or a merger has all of its shares, or none.
- When a district changes, its facilities follow it to its only successor, or to the part that keeps
  its code. Answers show that as a `district_change`. If there's neither, each facility needs a row
  of that date.

## What's proved, and what's tested

Proved, for any history that has been loaded, and any request that gets an answer:

- The amounts in an answer are whole numbers, none is negative, and they add up to the count.
- Dividing a count gives each share its exact part, to within less than 1. That each part then goes
  to the right code is only tested.
- A code is only ever looked up as a facility or district that held it on the request's date.
- Everything that a translation finds is joined to where it started by recorded changes. That it
  finds all of them is only tested.
- Every match that it finds was in use on the target date.
- A split without shares that it crosses carries none of the count and is listed as unresolved, and
  nothing else is listed there.
- A sender that the token check doesn't admit gets no more bytes than it sent. The check itself is
  only tested.

Only tested:

- Reading the file: that it links the right holders, keeps a reused code's holders apart, and
  refuses contradictions.
- Passing a request to the translation, writing out the codes, names and status that it finds, and
  when a request is refused.
- Both are also compared with a plain model, on generated histories of facilities. A script runs the
  built server on 50,000 facilities.

Indexes and overflow are checked at run time, where a failure would end only that request.

## The code

In src/, rows.stet and load.stet turn the file into the holders and links of history.stet.
translate.stet carries a count along them. protocol.stet and tokens.stet make the replies, and
main.stet has the socket.
