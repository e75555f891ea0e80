# Notes

## Rules that must always hold
1. Nothing I delivered is lost or invented. The parts of my count are whole numbers, none is
   negative, and they add up to what I sent.
2. At each split, every part gets its recorded share, to within less than 1.
3. A reused code is never confused with its earlier holder. My answer starts from whoever held the
   code on my date, and follows only recorded changes.
4. A split without recorded shares is reported as unresolved, and my count is never divided by a
   guess.
5. Every code that I'm given as a match was in use on my target date.
6. A history that contradicts itself is refused, and not served.
7. Nobody can use the server to flood someone else by forging their address. It's enough that a
   forged address gets no more bytes than were sent, so there's no rate limit or list of addresses.
8. A facility is never put in another district just because that district now has its old district's
   code.
9. Where the history doesn't say which part of a split district a facility went to, and no part keeps
   the code and the name, the history is refused.
10. Each row of my report counts exactly once, however often and in whatever order I send pieces and
    ask for pages. Over all pages, `matches`, `unmatched`, `unresolved` and `rejected` add up to
    `total`.
11. A district total that's given as `count` would be the same whatever shares were later recorded
    for the unresolved splits.
12. Nobody at another address can read or change my report.
13. A closed facility's amount is in one district's sum at most, and only once. Each district's sum
    is that of its matches and of the entries whose `counted_in` names it.
14. With `include_closed`, a district's `count` never leaves out a closed facility of my report that
    could lie in it.
15. No row of my history is lost without a refusal.

## Other rules
These are the rules that neither SPEC.md nor README.md gives.

### Dividing a count
- Parts of a count that meet again are added up before they're next divided. Each split rounds by
  largest remainder, and a tie goes to the code that sorts first, as text. So after several splits, a
  part can be more than 1 from its exact share.
- Going back across a split, the whole count goes to the facility or district that was split. Going
  back across a merger needs `back_share`, and is unresolved without it.
- A split without shares is unresolved even if its parts merge again, or the request has no count, or
  a count of 0.
- A facility's transfer moves none of its district's count.

### The history file
- Codes are compared exactly, including their case and leading zeros. Spaces of any kind and
  invisible marks around a cell of the history are dropped, but those around a request's code aren't.
- Blank rows are skipped. Every other row has as many cells as the header.
- A code can change only once a day, and not on the day that it comes into use.
- A `share` is refused unless its row is one of several with the same `from`, and a `back_share`
  unless it's one of several with the same `to`. So an opening or a closing has neither. A share may
  be 0, but not all the shares of a split or a merger.
- A `rename` row can't move a facility to another district, unless that's one of its own district's
  successors that day. So it's enough to say which part of a split district the facility went to,
  even if the code in its `district` has just gone to a neighbor.
- A `transfer` may also rename a facility, and is accepted even if its district is the same.
- A history with no rows is refused. So is one with a fault, and the message gives the line, unless
  the file isn't UTF-8. A missing column is reported at the first row below the header.

### Datagrams and tokens
- There's no reply to a datagram that's over 65,507 bytes, doesn't begin with `{`, or begins as a
  reply does. Nor is there to a sender without a token, if `token_needed` would be longer than its
  datagram, which no valid request is.
- A token has 16 characters, or 13 if the request was too short to be sent 16, as one for a report's
  totals can be. It counts even in a request that isn't valid JSON, or that repeats a field.
- A token only shows that an address isn't forged. Anyone who can reach the port may ask, and
  nothing is encrypted. Behind a UDP relay on the same machine, every sender looks like loopback and
  needs no token, so the relay has to keep rules 7 and 12.

### Requests and refusals
- A request is about a report if it has `report`, `page`, `piece`, `pieces` or `rows`, and no `code`
  of its own. If it mixes a piece's fields with those of a request for totals, the kind that it has
  fewer of are strays. In a tie, the piece's are.
- An optional field that's `null` is the same as one that's left out.
- A repeated, unknown or stray field is a `bad_request`, so that a misspelled `count` isn't ignored.
  The message names the field or gives its column, but a request about a report that has no `report`
  is told that it's missing. The refusal has no `id` if the request repeats a field or isn't valid
  JSON.
- A `page` below 1 is out of range even if the report is unknown or incomplete.
- An answer about one code that doesn't fit in one datagram is refused as `too_large`, and never cut
  short. That takes some 200 to 300 changes. All the pages of a report's answer are refused if a name
  or a code in the history makes one entry too long for a page.

### Stored reports
- A report's name is any text, even an empty one, and is compared exactly. Senders that share an IP
  address share its reports, whatever their ports.
- A piece is the same as the stored one if it has the same rows in the same order. Its `id`, `token`
  and JSON layout don't matter.
- A piece may have no rows. Two rows with the same values both count, and a row with a count of 0
  still gets its entries.
- There's no quota. One address may take all 20,000 pieces, since the senders are the ministry's own
  tools. A full server still answers a piece that it has as `stored`, and one that differs as
  `conflict`.
- Any request about a report starts its ten minutes again, even if it's refused, but not if it lacks
  a needed token, is over 4,096 bytes, repeats a field or isn't valid JSON.
- Only one long answer is kept at a time, so fetching the pages of two at once is slower.

### District sums
- A chain of changes from an unresolved split counts even if it passes a share of 0, or the split
  holds a count of 0.
- With `include_closed`, a closed facility is followed from the district that it was in on its last
  day, even if that district changes on the day of the closing. The district's shares never divide
  its amount.
