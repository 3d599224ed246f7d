# Notes

## Rules that must always hold

1. The list opens an address if, and only if, it's in an approved grant that has started and hasn't
   ended, and no exclusion that has started cuts it out from that grant's partner.
2. The list's blocks never overlap, and no shorter list covers the same addresses.
3. One address never belongs to two partners at once.
4. When a grant ends, the addresses that another live grant covers stay open.
5. A gateway that applies the additions and removals since its version has exactly the current list.
6. A suggestion never drops an address that the partner was seen using, or adds one that it wasn't
   granted.
7. Only an operator can approve a grant or change an exclusion, and no partner can read or change
   another's records, or learn of them through a count, an order or a refusal.
8. A move never shortens the old grant before its own start, or when all of it is cut out then.
9. No suggestion drops an address within 7 days of a lift giving it back to that grant.
10. A partner within 2,000 blocks is never refused, for its quota, a move to as many blocks as it
    replaces, or fewer.
11. No address is ever booked to two partners for the same moment, so another partner's access never
    keeps a scheduled grant from opening.
12. Nothing is opened or cut out before its start.
13. An address that's handed over at one instant is in every list that a gateway is sent around that
    instant.
14. No booking can stop a range from being cut out.
15. A partner learns nothing of another's bookings, by a reply or by a wait.
16. Rescheduling never changes a grant's blocks or its end date, or any other grant.
17. A grant that has started never goes back to being scheduled.
18. A grant that's put off opens nothing, and shortens nothing, at its former start.
19. Only an operator can make a grant's start earlier.
20. A withdrawn request counts against the day's limit once at most.
21. No caller can keep a due start or expiry from taking effect.
22. A grant's record never shows `live` past its end, or `scheduled` past its start.

## Other rules

- A block has no bits set after its prefix, and an address alone is a block of one. An IPv4-mapped
  IPv6 address is that IPv4 address, and any other block that overlaps ::/8 is refused.
- A grant may be of any width. It's up to operators to refuse 0.0.0.0/0, or a range that the partner
  doesn't own.
- A grant starts at the later of its approval and its `starts_at`, and an exclusion at the later of
  its making and its `starts_at`. Either shows `starts_at` as it was given, even if that had passed,
  and leaves it out if there was none. What has started stays started if the clock is set back.
- A request gets `bad_dates` if its start isn't before its end, even if its end has passed too.
- A grant is over at its `ends_at`, and stays over if the clock is then set back. Ending one early
  sets its `ends_at`, which for a scheduled grant is then before its `starts_at`.
- All that's due takes effect together, and makes at most one version. What fell due while the
  service was stopped ends up as if it had been running, but the lists in between get no versions.
- While an expiry or a start is overdue, reads of the list, approvals and lifts wait for it, and get
  503 after five seconds. A read of one partner's addresses or grants waits only for that partner's,
  as does a request by a partner that has over 2,000 blocks. A suggestion waits only for that
  partner's starts.
- Any write waits its turn while what's due is being saved, for up to an hour.
- Reporting traffic, naming a grant in a move, rescheduling or ending a grant and cutting out a
  range count as coming after all that was due. A report and an operator's rescheduling wait for
  that to be saved. The others wait only if their partner has something overdue, and a partner's
  rescheduling only if it's of a move. They get 503, with nothing saved, only if something stays
  unsaved for five seconds of that wait. `not_scheduled` and `bad_dates` come before it.
- Once a grant is rescheduled, everything goes by its new start. The dates that it gave up are free
  at once, so taking them back is like any other earlier start. If the clock is behind and the new
  start is before the approval, it opens at that start, but its 7 days count from the approval.
- Putting off a move never extends the old grant, so it can leave a gap. Putting off a handover's
  new grant leaves one too.
- A partner's `idempotency-key` is ignored when it reschedules, so a retry runs again.
- An exclusion names one partner. It applies to all of that partner's grants, even later ones, until
  an operator lifts it. Another partner can be granted the range from the exclusion's start. Lifting
  it before its start cancels it, and restarts no grant's 7 days.
- A partner's own grants may overlap, so it renews by requesting the same blocks again.
- A request for another partner's addresses is accepted. Its approval is refused as a whole until
  they're free for all of its dates. Pending requests reserve nothing. If several clashes begin at
  the earliest moment, the refusal names any one of them.
- A request whose end date has passed can't be approved, and stays pending until it's rejected or
  withdrawn.
- A move has to name a grant that's live when it's requested. If that has closed by the approval,
  the new grant is approved all the same. If it's live at the approval, `all_excluded` applies, even
  if it will have ended by the move's start.
- A move's overlap begins at the new grant's start, and the old grant is shortened only then. It
  never keeps the old grant past its approved end date. Ending the new grant after its start doesn't
  undo the old one's earlier end. If all of a move is cut out at its start, the old grant keeps its
  end date, even after a later lift.
- Partners are listed by id. Other records go by the order that they were made in, even if the clock
  was set back in between.
- The version changes only when the list does, and every version is kept. "0" is the empty list.
- Traffic counts for the partner that holds the address when it's reported, for 30 days. A report
  made while the clock is behind doesn't shorten that. Traffic from an address that nobody holds is
  ignored.
- A grant is `too_early` for a suggestion until 7 days after the latest of its start and the
  lifts that gave it an address back while it was live. A lift made while the clock is behind
  doesn't shorten that. Lifts made under a release that didn't record them don't count.
- In each /24 or /64 that's in use, a suggestion is the grant's part of the smallest block around
  the traffic, less any exclusions. If that comes to over 500 blocks, the subnets are widened by 1,
  2, 4 or more bits until it doesn't, which may leave the grant `already_tight`. A suggestion
  changes nothing by itself.
- A request has at most 500 blocks, and a report 1,000 addresses. A partner has at most 250
  exclusions, counting those that haven't started, and those that a handover keeps from being
  lifted.
- A request is refused if it would give the partner over 2,000 blocks in its pending, scheduled and
  live grants. A move leaves the grant that it names out of that count, for that request alone, so a
  partner never has over 2,500.
- A partner can withdraw requests for 4,000 blocks in any 24 hours, counted since the server
  started. Only a withdrawal that deletes a request counts. Past that it gets 429, but an operator
  can still withdraw or reject them.
- A partner may learn how busy the service is. A 5xx has an `x-request-id`, which counts all
  callers' requests, and a write waits for others' changes. Its own dates are saved along with
  everyone's, so how long it waits for them counts too. None of those says whose the work was.
