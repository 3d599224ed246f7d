# Reviews

## 2027-01-08, at 1f964d1

Two bugs, both only with large data. I found no wrong list, double booking or lost grant, and no way
to read or change another partner's records.

### What I tried

On the built program, with four cores:
- 9,440 random approvals, moves, reschedulings, endings, cuts and lifts on the real clock, with kills
  and outages, against a model of my own. Every refusal, list and set of changes agreed.
- Odd blocks, dates (years 0 and 9999, a leap second, nanoseconds), overlaps up to 2^63 - 1 seconds,
  and bad queries and page marks.
- Rescheduling as a stranger, with a key that's revoked mid-request, 100 times in a race with a
  rival's approval, and 40,000 times in a row before a kill. Memory and data stayed small.
- 6,000 partners expiring at once, 240 versions of 24,000 blocks each, calls during a large
  handover, refused disk writes and too little memory.

Suggestions and a wrong clock were tried in the simulator alone. I didn't try restoring a backup.

### Bugs

**1. Other partners' large handover gets a cut, an ending or a traffic report refused.**
- Input: `old0` to `old29` each have four grants of 500 single addresses that don't merge, ending at
  time T. `new0` to `new29` have the same booked from T. That's README.md's handover of 60,000
  blocks. Acme has nothing to do with it: it holds 192.0.2.0/24 until T, and 198.51.100.0/24 until
  2035. Within about 5 ms after T, send one of these:
  - as an operator, `POST /partners/acme/exclusions` with `{"block": "198.51.100.0/25"}`
  - as Acme, `POST …/end` for its second grant
  - as a gateway, `POST /traffic` with `{"addresses": ["198.51.100.1"]}`
- Right answer: 201, 200 and 200, even if late. No booking can stop a cut (rule 14 in NOTES.md), and
  no refusal may tell a partner of others' bookings (rules 7 and 15). Without the other partners,
  Acme's ending gets 200.
- What it did: after a second, 422 `over_cpu`, "nothing was saved, so ask for less at once", with
  memory and disk to spare. The cut, the ending or the report is lost. A retry works, but a 422
  doesn't tell a client to retry. With eight gateways each reporting ten times a second, one report
  was refused without any aiming. A cut 30 ms after T went through, as did a report at a handover of
  40,000 blocks.

**2. An approval that clashes with nothing is refused every time, among very many blocks.**
- Input: 200 partners each hold 2,000 single addresses in 10.0.0.0/8 until 2030-01-01. Acme holds
  1,996 single addresses elsewhere until 2035, and requests 10.0.0.0/8 from 2030-01-01. Approve that.
  It's within every limit, though few sites will be this large.
- Right answer: 200, `scheduled`. README.md says that saving an approval is refused only for a clash.
- What it did: 422 `over_cpu`, and again on a retry. With 100 such partners it gave 200 in 0.8 s.

### For the owner to decide

Each of these follows from README.md or NOTES.md, was seen, and could hurt a user.

1. **One expiry that can't be saved stops the list for everyone.** With `STET_MEMORY=64M`, 50
   partners were granted 100,000 blocks that ended together. From then on gateways got 503, also
   after a restart, while `/healthz` said 200. Ending one of those grants got 507. A restart with
   more memory cleared it. Refused disk writes give the same 503, and 507 for any ending or cut.
2. **A partner can't move its start to earlier dates that are free,** though the ticket asks for no
   approval. After mistyping 2032 for 2030, going back gets `needs_operator`. This is the open
   question in NOTES.md.
3. **But it can while the addresses are cut out.** Acme's /24 was approved from 2030, and then cut
   out. Acme rescheduled it to a moment later, and it went `live`. Lifting the cut opened it at once,
   three years before the approved start, and the lift's reply says nothing of that.
4. **Putting off a move past the old grant's end shuts the partner out,** with a plain 200, even with
   a day's overlap. Putting off a handover's new grant leaves a gap too.
5. **A move can leave a partner with nothing.** That happens if it ends the new grant during the
   overlap, to go back to its old servers. It also happens if the new block is booked to be cut out
   just after the move's start, which the approval accepts.
6. **A partner's late retry undoes an operator's change.** Acme put a start off to 2032, and an
   operator made it 2031. Acme's retry, with the same `idempotency-key`, made it 2032 again.
7. **A wait shows that others have much due at the same instant.** Just after its own expiry, Acme
   read its addresses in 0.02 s alone, and in 0.57 s if 100,000 of others' blocks ended then too.
   NOTES.md says that this read waits only for the partner's own, and rule 15 forbids learning by a
   wait, but it also lets a partner learn how busy the service is.
8. **A clock that's briefly ahead does lasting harm.** Five seconds of a clock a year ahead expired a
   90-day grant for good, and opened one that was booked for day 300.
9. **An outage counts toward the 7 days.** A /24 started during a week's outage. After the restart
   and one report, it was `tighter`, with a single address.
