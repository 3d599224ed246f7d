# Notes

## Rules that must always hold

1. The list opens an address if, and only if, it's in an approved grant that has started and hasn't
   ended, and no exclusion that has started cuts it out from that grant's partner. Nothing is opened
   or cut out before its start.
2. The list's blocks never overlap, and no shorter list covers the same addresses.
3. One address never belongs to two partners at once, and is never booked to two for the same
   moment. So another partner's access never keeps a scheduled grant from opening.
4. When a grant ends, the addresses that another live grant covers stay open. One that's handed over
   at one instant is in every list that a gateway is sent around that instant.
5. A gateway that applies the additions and removals since its version has exactly the current list.
6. A suggestion never adds an address that the partner wasn't granted. It never drops one that the
   partner was seen using, or that a lift gave back to that grant in the last 7 days.
7. Only an operator can approve a grant, make its start earlier or change an exclusion.
8. No partner can read or change another's records, or learn of those or its bookings through a
   count, an order, a refusal, any other reply or a wait.
9. A move never shortens the old grant before its own start, or when all of it is cut out then. A
   grant that's put off opens nothing, and shortens nothing, at its former start.
10. Rescheduling never changes a grant's blocks or its end date, or any other grant.
11. A grant that has started never goes back to being scheduled, and its record never shows
    `scheduled` past its start, or `live` past its end.
12. No booking can stop a range from being cut out.
13. No caller can keep a due start or expiry from taking effect.
14. A partner within 2,000 blocks is never refused, for its quota, a move to as many blocks as it
    replaces, or fewer.
15. A withdrawn request counts against the day's limit once at most.

## Other rules

### Requests and approvals

- A block has no bits set after its prefix, and an address alone is a block of one. An IPv4-mapped
  IPv6 address is that IPv4 address, and any other block that overlaps ::/8 is refused.
- A grant may be of any width. It's up to operators to refuse 0.0.0.0/0, or a range that the partner
  doesn't own.
- A partner's own grants may overlap, so it renews by requesting the same blocks again.
- A request's `bad_dates` comes before the refusal for an end date that has passed.
- A request for another partner's addresses is accepted. Its approval is refused as a whole until
  they're free for all of its dates. Pending requests reserve nothing. If several clashes begin at
  the earliest moment, the refusal names any one of them.
- A request whose end date has passed can't be approved, and stays pending until it's rejected or
  withdrawn.

### Dates

- A grant starts at the later of its approval and its `starts_at`, and an exclusion at the later of
  its making and its `starts_at`. Either shows `starts_at` as it was given, even if that had passed,
  and leaves it out if there was none.
- If the clock is set back, what has started stays started, and what's over stays over.
- Ending a grant early sets its `ends_at`, which for a scheduled one is then before its `starts_at`.
- All that's due at once makes at most one version. What fell due while the service was stopped ends
  up as if it had been running, but the lists in between get no versions.

### Waits

- While an expiry or a start is overdue, reads of the list, approvals and lifts wait for it, and get
  503 after five seconds. A read of one partner's addresses or grants waits only for that partner's,
  as does a request by a partner that has over 2,000 blocks. A suggestion waits only for that
  partner's starts.
- Any write waits its turn while what's due is being saved, for up to an hour.
- Reporting traffic, naming a grant in a move, rescheduling or ending a grant and cutting out a
  range count as coming after all that was due. A report and an operator's rescheduling wait for
  that to be saved. The others wait only if their partner has something overdue, and a partner's
  rescheduling only if it's of a move. They get 503, with nothing saved, only if something stays
  unsaved for five seconds of that wait. `not_scheduled` and `bad_dates` come before it.
- A partner may learn how busy the service is. A 5xx has an `x-request-id`, which counts all
  callers' requests, and a write waits for others' changes. Its own dates are saved along with
  everyone's, so how long it waits for them counts too. None of those says whose the work was.

### Moves and rescheduling

- A move has to name a grant that's live when it's requested. If that has closed by the approval,
  the new grant is approved all the same. If it's live at the approval, `all_excluded` applies, even
  if it will have ended by the move's start.
- Ending a move after its start doesn't undo the old grant's earlier end. If all of a move is cut
  out at its start, the old grant keeps its end date even after a later lift.
- Once a grant is rescheduled, everything goes by its new start. If the clock is behind and the new
  start is before the approval, it opens at that start, but its 7 days count from the approval.
- Putting off a move, or a handover's new grant, never extends the old grant, so it can leave a gap.
- A partner's `idempotency-key` is ignored when it reschedules, so a retry runs again.

### Exclusions

- An exclusion applies to all of its partner's grants, even later ones, until it's lifted.
- Lifting one before its start cancels it, and restarts no grant's 7 days.

### Lists

- Partners are listed by id. Other records go by the order that they were made in, even if the clock
  was set back in between.
- The version changes only when the list does. "0" is the empty list.

### Traffic and suggestions

- Traffic counts for the partner that holds the address when it's reported, for 30 days. A report
  made while the clock is behind doesn't shorten that. Traffic from an address that nobody holds is
  ignored.
- Lifts made under a release that didn't record them don't restart a grant's 7 days.
- In each /24 or /64 that's in use, a suggestion is the grant's part of the smallest block around
  the traffic, less any exclusions. If that comes to over 500 blocks, the subnets are widened by 1,
  2, 4 or more bits until it doesn't, which may leave the grant `already_tight`. A suggestion
  changes nothing by itself.

### Limits

- A request has at most 500 blocks, and a report 1,000 addresses. A page has 1 to 200 records, an
  exclusion's reason at most 500 characters, and a partner's id at most 64.
- A partner has at most 250 exclusions, counting those that haven't started, and those that a
  handover keeps from being lifted.
- A partner can withdraw requests for 4,000 blocks in any 24 hours, counted since the server
  started. Only a withdrawal that deletes a request counts. Past that it gets 429, but an operator
  can still withdraw or reject them.
