# Reviews

The bugs in the reviews at 1f964d1 and fefe067 are fixed, and the owner has settled their questions.
README.md and NOTES.md say what holds now.

## 2027-01-08, at 1f964d1

Two bugs, both only with large data. I found no wrong list, double booking or lost grant, and no way
to read or change another partner's records.

### What I tried

On the built program, with four cores:
- 9,440 random approvals, moves, reschedulings, endings, cuts and lifts on the real clock, with kills
  and outages, against a model of my own. Every refusal, list and set of changes agreed.
- Odd blocks, dates (years 0 and 9999, a leap second, nanoseconds), overlaps up to 2^63 - 1 seconds,
  and bad queries and page marks.
- Rescheduling as a stranger, with a key that's revoked mid-request, 100 times in a race with a
  rival's approval, and 40,000 times in a row before a kill. Memory and data stayed small.
- 6,000 partners expiring at once, 240 versions of 24,000 blocks each, calls during a large
  handover, refused disk writes and too little memory.

Suggestions and a wrong clock were tried in the simulator alone. I didn't try restoring a backup.

### Bugs

**1. Other partners' large handover gets a cut, an ending or a traffic report refused.**
- Input: `old0` to `old29` each have four grants of 500 single addresses that don't merge, ending at
  time T. `new0` to `new29` have the same booked from T. That's README.md's handover of 60,000
  blocks. Acme has nothing to do with it: it holds 192.0.2.0/24 until T, and 198.51.100.0/24 until
  2035. Within about 5 ms after T, send one of these:
  - as an operator, `POST /partners/acme/exclusions` with `{"block": "198.51.100.0/25"}`
  - as Acme, `POST …/end` for its second grant
  - as a gateway, `POST /traffic` with `{"addresses": ["198.51.100.1"]}`
- Right answer: 201, 200 and 200, even if late. No booking can stop a cut (rule 14 in NOTES.md), and
  no refusal may tell a partner of others' bookings (rules 7 and 15). Without the other partners,
  Acme's ending gets 200.
- What it did: after a second, 422 `over_cpu`, "nothing was saved, so ask for less at once", with
  memory and disk to spare. The cut, the ending or the report is lost. A retry works, but a 422
  doesn't tell a client to retry. With eight gateways each reporting ten times a second, one report
  was refused without any aiming. A cut 30 ms after T went through, as did a report at a handover of
  40,000 blocks.

**2. An approval that clashes with nothing is refused every time, among very many blocks.**
- Input: 200 partners each hold 2,000 single addresses in 10.0.0.0/8 until 2030-01-01. Acme holds
  1,996 single addresses elsewhere until 2035, and requests 10.0.0.0/8 from 2030-01-01. Approve that.
  It's within every limit, though few sites will be this large.
- Right answer: 200, `scheduled`. README.md says that saving an approval is refused only for a clash.
- What it did: 422 `over_cpu`, and again on a retry. With 100 such partners it gave 200 in 0.8 s.

### For the owner to decide

Each of these follows from README.md or NOTES.md, was seen, and could hurt a user.

1. **One expiry that can't be saved stops the list for everyone.** With `STET_MEMORY=64M`, 50
   partners were granted 100,000 blocks that ended together. From then on gateways got 503, also
   after a restart, while `/healthz` said 200. Ending one of those grants got 507. A restart with
   more memory cleared it. Refused disk writes give the same 503, and 507 for any ending or cut.
2. **A partner can't move its start to earlier dates that are free,** though the ticket asks for no
   approval. After mistyping 2032 for 2030, going back gets `needs_operator`. This is the open
   question in NOTES.md.
3. **But it can while the addresses are cut out.** Acme's /24 was approved from 2030, and then cut
   out. Acme rescheduled it to a moment later, and it went `live`. Lifting the cut opened it at once,
   three years before the approved start, and the lift's reply says nothing of that.
4. **Putting off a move past the old grant's end shuts the partner out,** with a plain 200, even with
   a day's overlap. Putting off a handover's new grant leaves a gap too.
5. **A move can leave a partner with nothing.** That happens if it ends the new grant during the
   overlap, to go back to its old servers. It also happens if the new block is booked to be cut out
   just after the move's start, which the approval accepts.
6. **A partner's late retry undoes an operator's change.** Acme put a start off to 2032, and an
   operator made it 2031. Acme's retry, with the same `idempotency-key`, made it 2032 again.
7. **A wait shows that others have much due at the same instant.** Just after its own expiry, Acme
   read its addresses in 0.02 s alone, and in 0.57 s if 100,000 of others' blocks ended then too.
   NOTES.md says that this read waits only for the partner's own, and rule 15 forbids learning by a
   wait, but it also lets a partner learn how busy the service is.
8. **A clock that's briefly ahead does lasting harm.** Five seconds of a clock a year ahead expired a
   90-day grant for good, and opened one that was booked for day 300.
9. **An outage counts toward the 7 days.** A /24 started during a week's outage. After the restart
   and one report, it was `tighter`, with a single address.

## 2027-01-08, at fefe067

A second review of the same code, where the first didn't look. Two more bugs: an outage that doesn't
end by itself, with very large data, and a small miscount. The two above are still open.

### What I tried

All on the built program, with four cores:
- Opening the data of four earlier releases, each directly and all in turn. Records, keys, holders,
  versions and the order of requests were kept, and their pending moves could be approved.
- Restoring a copy of the data, going back a release, two servers on one folder, a linked folder,
  and files that were cut short, changed or missing. A version from after the copy got
  `unknown_version`. With a damaged file, it had the right data or refused to start.
- Renewals of 25,000 to 720,000 blocks at one instant, with and without other calls meanwhile.
- Withdrawals sent twice, a repeated issue of a key, another partner's page marks, and odd reasons
  and reported addresses.
- One partner rescheduling on 200 connections during another's expiry, twelve of the largest
  approvals at once, and recovery from 20 s of refused disk writes. Others' calls went through.
- The largest suggestions (0.35 s), and forgetting 500,000 addresses of traffic (under 3 s). For
  these, a scratch copy of the program wrote backdated data, and the committed one ran on it.

### Bugs

**1. A very large renewal is never saved while anyone keeps writing, so no gateway gets a list.**
- Input: `p0` to `p349` each have two grants of 500 single addresses that don't merge, ending at
  time T. Each has the same blocks approved again from T, as for a renewal at the year's end.
  From just after T, one gateway sends `POST /traffic` with one address, a second after each reply.
  It's within every limit, though few sites will have 350,000 blocks.
- Right answer: `GET /allowlist` gives the same list and version, after a short wait at most.
  README.md says that a booking takes effect by itself, and that a large one gives 503 "until it's
  saved". Ordinary calls, with memory and disk to spare, shouldn't keep it from being saved.
- What it did: every read of the list got 503 `expiry_overdue` for as long as the reports went on,
  which was four minutes, with a restart halfway. All 55 reports that were answered got 422. The
  list came back 33 s after I stopped them.
- Fifteen partners are enough, each with 250 IPv6 /32s and one address cut out of each, which makes
  360,000 blocks. With no other writes that renewal took 24 s. But while Acme, an unrelated partner,
  requested one block a second with its own key, the list got 503 for all five minutes and 42 s
  more. A grant of Acme's that ended a second after T stayed `live` throughout, and `/healthz` said
  200. So a partner can keep its own access open at any gateway that keeps its last list.
- With those renewals booked from two seconds before T, the list came in 0.3 s. A renewal of 240,000
  blocks at T was saved in 11 s, even with a cut waiting.

**2. A withdrawal that's sent twice counts twice against the day's 4,000 blocks.**
- Input: Acme requests 500 blocks, and sends two `DELETE …/grants/:id` for it at the same time, with
  its own key and the same `idempotency-key`. It does that four times, and then requests 500 blocks
  again and withdraws those.
- Right answer: 204. It has withdrawn 2,000 blocks, and NOTES.md allows 4,000 in any 24 hours.
- What it did: 429 `too_many`, and the request stayed pending. The same happens with no
  `idempotency-key`, where one of each pair gets 404. With eight at once, it was refused after 1,000
  blocks. Sent singly, all 4,000 went through.

### For the owner to decide

Each of these was seen, and could hurt a user.

1. **Renewing a grant keeps a booked move from closing the old servers.** A partner booked a move,
   and then renewed the old grant by a move to the same blocks, as README.md advises at the quota.
   After the booked overlap it held both the old block and the new one, with no warning.
2. **After 250 handovers, nothing more can be cut out from a partner.** 250 of the /24s in its /16
   were cut out and granted to another. The next cut got `too_many_exclusions`, and a lift to make
   room got `address_taken`. The grant has to be replaced or ended first.
3. **Restoring a copy of the data reopens access.** A grant that had since been ended was `live`
   again, and a revoked key worked. README.md mentions only `unknown_version`.
4. **A barely used grant can be `already_tight`.** 2001:db8::/32 with traffic from 500 scattered
   addresses was `tighter`. With 501 it was `already_tight`, with the whole /32. NOTES.md allows
   that, but an earlier ticket called the same verdict untrue at the limit on traffic.
5. **A gateway that sends an `idempotency-key` gets 100,000 reports a day,** which is little over
   one a second. That's the server library's default, and README.md doesn't give it. Later reports
   got 429, and a suggestion left out an address that was only in those.
6. **One bad address loses a whole traffic report.** One with a port or a zone, such as
   `fe80::1%eth0`, got 400 for the good addresses beside it too.
