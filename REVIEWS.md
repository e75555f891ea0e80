# Reviews

## 2027-01-07, at 56b16c4

I found two small bugs, and no wrong answer from a valid history.

### What I tried

All of it was on the built server, over loopback. So I only read the token check, and didn't run it.

- 32,000 totals and 16,000 single codes against a model of my own, forward and back, with and without
  `include_closed`. The 400 histories had reused codes, redrawn borders, ties, shares of 0 and counts
  of 2^58. All agreed, and no district's `count` changed when the missing shares were filled in.
- Odd numbers, dates, nulls and repeated fields in requests, and datagrams of 4,096 and 4,097 bytes.
- Histories that were cut short, doubled or behind a link, or had odd headers, quotes, line ends,
  encodings or shares.
- Two addresses that each sent 1,000 pieces under one name, at once, shuffled and twice over. A
  stranger, a conflict, a full store, a restart, and a name used again after ten real minutes.

### Bugs

1. **Two stray quotes hide rows, without warning, if the lines between them end in a lone CR.** It
   takes a file with mixed line ends, so it should be rare. Add this to the sample history, where `\r`
   is a CR and `\n` is an LF:

       2023-01-01,facility,open,,F300,"Alpha,D22,,\r2023-02-01,facility,close,F200,,,,,\r2023-03-01,facility,open,,F301,Beta",D22,,\n

   It should be refused, since README.md says that a cell can't have a line break, even in quotes. It
   is refused with LFs in place of the CRs, or without the quotes. But as written, the server starts.
   `{"code":"F200","date":"2015-01-01","target_date":"2026-01-01","count":5}` is `resolved`, with the
   closed F200 as a match. F301 is an `unknown_code`, and the lost rows are in F300's name.

2. **The refusal of a piece that repeats a field blames the wrong field.** Send:

       {"report":"z","level":"facility","piece":1,"pieces":1,"rows":[{"code":"F100","date":"2008-01-01","count":1,"count":2}]}

   `bad_request` is right, but its message should point to the second `count`. It says "the name at
   column 2 isn't allowed here". That name is `report`, which a piece has to have.

### For the owner to decide

README.md, NOTES.md or the code names each of these, so I don't count them as bugs. I saw each one.

1. **Should a district still show `count` when a closed facility that belongs there is left out?** In
   the sample, split D24 into D30 and D31 in 2024, transfer F200 and F202 to them, and merge the two
   back into D24, Huye, in 2025. A report of F100 2008-01-01 101, for 2026 with `include_closed`, is
   `resolved`, and Huye has `count` 61. The closed F201's 40 can't belong anywhere else, and the only
   sign is its missing `counted_in`. That's the false growth that the ticket set out to stop. Without
   the merger, D30 has `count` 61, which is the open question in NOTES.md.
2. **Should there be a way to say which part of a split district a closed facility is in?** In the
   sample, split D24 in 2024 into D24, Huye, with a share of 0, and D31 with 100, and transfer both
   open facilities to D31. F201's 40 is counted in D24. README.md says to give a row to each facility
   that went to another part, but one that has already closed can't have a row.
3. **Should a `split` row that has its district's old code be refused, as a `rename` row is?** In the
   sample, swap the codes of D22 and D24 on 2024-01-01, and split F200 that day with `D24` still in
   its rows. The history is accepted, and F200's amount moves from Huye to Gisagara. The rows do say
   so, but it's the harm that rule 8 is about.
4. **Will two analysts fetch very long answers at the same time?** Only the latest long answer is
   kept. With 50,000 facilities that each split in two, two answers of 154 pages took 0.8 s one after
   the other, and 75 s at the same time. At the same time, it was 3 s with 10,000 facilities and 0.3 s
   with 3,000, so it only hurts far above Rwanda's size.
5. **May `at_least` be too high?** A district that gets a known 10, and more from an unresolved split,
   is then split 6:6:2. Its last part shows `at_least` 2. Once recorded shares bring the 10 to 11, that
   part has `count` 1.

## 2027-01-07, at 629ce75

I looked where the review above didn't. I found two more small bugs, and no wrong answer, lost data
or panic. That review's bugs and questions are still open.

### What I tried

All of it was on the built server, over loopback.

- The token check, in a scratch copy where loopback needs a token too: the shortest requests, the
  longest ids, another port, another address and a restart. None of 6,000 requests without a token,
  most of them mangled, got more bytes than it sent. I didn't wait for a token to expire.
- Bad options, a history from a pipe, a second server on the same port, IPv6, empty and huge
  datagrams, senders that had gone before their reply, and SIGTERM just after a burst.
- Some 60 histories with a typist's or a spreadsheet's slips, the line that each refusal names, and
  shares and counts of 2^63 - 1.
- 266 pages of 16 answers for two addresses, asked for in a shuffled order, with quotes, control
  characters and emoji in the codes and names. The total was 2^63 - 1. All were right, and all fitted.
- 1,000 pieces sent in bursts, of which most were lost and sent again, and 200 requests for pages at
  once. Memory didn't grow over 300 long answers.

### Bugs

1. **A history is refused if two columns that it should ignore have the same name.** Add
   `,source,source` to the sample's header, and `,,` to each row. The server should start, since
   NOTES.md says that columns with other names are ignored. It does with `,a,b`, or with two columns
   that have no name. But it exits with 2 and "two columns have the same name, on line 1", and doesn't
   say which.

2. **The refusal of a report's request doesn't say which field isn't allowed.** Send this piece, as in
   the ticket's case 8:

       {"report":"g","level":"facility","piece":1,"pieces":1,"rows":[],"include_closed":true}

   `bad_request` is right, but its message should point to `include_closed`, as it does by column in a
   request about one code. It says `"*": isn't allowed here`, and the request has no `*`. A stray field
   in a row or in a request for totals gets a `*` too. And `{"page":1,"target_date":"2023-01-01"}`
   only lacks `report`, but is told that `page` isn't allowed, much as in bug 2 above.

### For the owner to decide

Each of these follows from README.md or NOTES.md, so I don't count them as bugs. I saw each one.

1. **Should there be a way to replace a report, or to tell that the stored one is an older version?**
   Send `a` in two pieces, F200 2015-01-01 5 and F202 2015-01-01 700. Correct the 700 to 70, and start
   again under the same name. Piece 1 is `stored` with `"missing":[]`, so a tool that only sends what's
   missing stops there, and its totals are `resolved` with the old 705. A tool that does send piece 2
   gets `conflict`, and each new try starts the ten minutes again. README.md doesn't say that a
   corrected report needs a new name.
2. **Should a piece that's too long get a refusal, or its token not count toward the 4,096 bytes?** A
   piece named `supplies-2008`, with 87 rows of F100 2008-01-01 1, has 4,077 bytes and is stored from
   loopback. In the scratch copy it gets `token_needed`. With the token it has 4,104 bytes, and gets
   no reply. So a tool that fills its pieces works on the server's machine, but from another it asks
   again forever, as README.md tells it to.
3. **Does it matter that rounding can lean the same way all through a district's sum?** Split 20
   facilities 60:40, each with its larger part in D1 and its smaller in D2, and report 1 for each. D1
   has `count` 20 and D2 has `count` 0, where the shares give 12 and 8. Each split keeps rule 2. It
   takes small counts, such as deaths, and many splits across one border.
