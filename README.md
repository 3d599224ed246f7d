# Partner address allowlist

An HTTP service that grants partners temporary network access to a travel search feed. Partners
request IPv4 and IPv6 blocks with an end date. Operators approve them, and cut out ranges that have
changed hands. Both can be booked ahead. Gateways fetch the compiled list or its changes, and report
traffic, from which the service suggests tighter blocks.

## Running it

    stet build
    export OPERATOR_TOKENS=olga:a-long-random-operator-token
    export GATEWAY_TOKENS=edge:a-long-random-gateway-token
    tmp/main

Both settings are lists of `name:token` pairs, separated by commas. It listens on `HOST` (127.0.0.1)
and `PORT` (8080), answers to the names in `HOSTS`, and keeps its data in the folder `DATA` (data).
All of that is held in memory too, including every version of the list. A list of 230,000 blocks
needed 160 MB, and with 128 MB the expiry that led to it couldn't be saved.

In another shell, add a partner and give it a key. Then ask for a block as that partner, approve
it, cut a range out and fetch the list:

    api() { curl -s "127.0.0.1:8080$2" -H "Authorization: Bearer $1" "${@:3}"; echo; }
    field() { sed -E "s/.*\"$1\":\"([^\"]*)\".*/\1/"; }
    operator=a-long-random-operator-token gateway=a-long-random-gateway-token

    api $operator /partners --json '{"id": "acme"}'
    key=$(api $operator /partners/acme/keys -X POST | field key)
    grant=$(api $key /partners/acme/grants \
      --json '{"blocks": ["192.0.2.0/24"], "ends_at": "2035-01-01T00:00:00Z"}' | field id)
    api $operator /partners/acme/grants/$grant/approve -X POST
    api $operator /partners/acme/exclusions --json '{"block": "192.0.2.64/26", "reason": "sold"}'
    api $gateway /allowlist
    # {"version":"…","blocks":["192.0.2.0/26","192.0.2.128/25"]}

**Watch for 503s, and not just `/healthz`.** While an expiry or a start can't be saved, as on a full
disk, gateways get 503 `expiry_overdue`. A gateway that keeps its last list then leaves the expired
addresses open, and `/healthz` still says 200. After five seconds, a traffic report gets that 503
too, and so does a read of a grant, an ending or a cut if its partner has something overdue. Nothing
was saved, so try again.

All that's due at once is saved as one change, so leave memory for the largest. On four cores,
200,000 blocks that expired together took a second and 135 MB. Handing over 20,000 blocks took 0.8
s, and 60,000 took 3 s. Much more than that gives gateways 503 until it's saved. Writes wait their
turn meanwhile, which for a renewal of 360,000 blocks was about 30 s.

## Take care

- Restoring old data brings back the grants that were ended, and the keys that were revoked, since.
- A clock that's briefly ahead expires and opens grants for good.
- A booked move closes only the grant that it names, and not a renewal of that grant.
- Ending or cutting out a move after its start, or putting it off past the old grant's end, can
  leave the partner with nothing.
- An outage counts toward a suggestion's 7 days, and a grant with traffic from over 500 scattered
  subnets can be `already_tight`.
- One malformed address gets a whole traffic report refused. A gateway that sends an
  `idempotency-key` gets 100,000 reports a day.

## Booking ahead

A request or an exclusion with a `starts_at` takes effect by itself at that time. To go on from
above, Acme books **a move** to new servers for a Saturday, with a day's overlap:

    move=$(api $key /partners/acme/grants --json '{
      "blocks": ["198.51.100.0/24"],
      "starts_at": "2034-06-03T00:00:00Z", "ends_at": "2035-01-01T00:00:00Z",
      "replaces": {"grant": "'$grant'", "overlap_seconds": 86400}}' | field id)
    api $operator /partners/acme/grants/$move/approve -X POST
    # {…,"status":"scheduled",…}

The new block opens on Saturday, and only then is the old grant's end brought forward to Sunday.
Until Saturday its dates stand, so no other partner can book what the move will free. To call the
move off, `end` the scheduled grant, which leaves the old one as it was.

To **put the move off** by a week, Acme gives it a new start, which needs no new approval:

    api $key /partners/acme/grants/$move/reschedule --json '{"starts_at": "2034-06-10T00:00:00Z"}'
    # {…,"status":"scheduled",…,"starts_at":"2034-06-10T00:00:00.000Z",…}

Nothing now happens on the first Saturday, and the overlap begins on the second. Another partner can
book the block for the week between at once, so only an operator can give that week back to Acme.

For **a handover,** cut the range out from its holder, and start the next partner's grant at the
same instant. If the holder's grant ends then anyway, it needs no exclusion.

    api $operator /partners --json '{"id": "bolt"}'
    api $operator /partners/acme/exclusions \
      --json '{"block": "192.0.2.128/25", "starts_at": "2034-03-01T00:00:00Z"}'
    next=$(api $operator /partners/bolt/grants --json '{
      "blocks": ["192.0.2.128/25"],
      "starts_at": "2034-03-01T00:00:00Z", "ends_at": "2035-01-01T00:00:00Z"}' | field id)
    api $operator /partners/bolt/grants/$next/approve -X POST

At midnight the range passes to Bolt, and the list and its version stay as they were. To call that
off, end Bolt's grant and then lift the exclusion.

## Routes

Callers send a bearer token. An operator may use every route, and a partner only its own. Below, `…`
is `/partners/:partner`.

| Route | For | What it does |
|-|-|-|
| `POST /partners`, `GET /partners` | operators | Adds a partner, from `{id}`, or lists them |
| `POST …/keys`, `DELETE …/keys/:id` | operators | Issues a key, which is shown once, or revokes one |
| `GET …`, `GET …/keys` | the partner | Shows the partner, or its keys' ids |
| `POST …/grants` | the partner | Requests `{blocks, ends_at}`, and optionally `starts_at`. For a server move, add `replaces: {grant, overlap_seconds}` |
| `GET …/grants`, `GET …/grants/:id` | the partner | Shows grants, newest first. Each is `pending`, `rejected`, `scheduled`, `live`, `expired` or `ended` |
| `DELETE …/grants/:id` | the partner | Withdraws a pending request, and deletes it |
| `POST …/grants/:id/reschedule` | the partner | Gives a scheduled grant a new start, from `{starts_at}` |
| `POST …/grants/:id/end` | the partner | Ends a live or scheduled grant now |
| `GET …/grants/:id/suggestion` | the partner | Gives the `verdict` `too_early` or `no_traffic`, or else `already_tight`, `too_much_traffic`, `tighter` or `too_many_blocks` with `blocks` |
| `GET …/addresses`, `GET …/exclusions` | the partner | Shows the blocks that it holds now, or its exclusions, started or not |
| `GET /requests` | operators | Lists the pending requests, oldest first |
| `POST …/grants/:id/approve`, `POST …/grants/:id/reject` | operators | Decides on a request |
| `POST …/exclusions`, `DELETE …/exclusions/:id` | operators | Cuts `{block, reason}` out from the partner, now or from `starts_at`, or lifts that |
| `GET /addresses/:address` | operators | Says which partner holds an address |
| `GET /allowlist` | gateways | Gives `{version, blocks}` |
| `GET /allowlist/changes?since=VERSION` | gateways | Gives `{version, added, removed}` |
| `POST /traffic` | gateways | Reports `{addresses}` that have just used the feed |
| `GET /healthz` | anyone | Says that the service is up |

- **Pages.** Lists of records take `limit`, and `from`, which is the `next` of the page before.
- **Errors** are `{error, message}`. A request that doesn't start before it ends gets 400
  `bad_dates`. An approval or a lift that would have two partners hold one address, now or later,
  gets 409 `address_taken`. That says `from` when they first would, with a `block` and whom it's
  `held_by` then. While the grant that a move replaces is live, the move's approval gets 409
  `all_excluded` if the partner's exclusions will cover all of its addresses at its start. The
  request stays pending.
- **A scheduled grant** runs from its `starts_at` up to, but not including, its `ends_at`. Until it
  starts, its suggestion or a move from it gets 409 `not_live`. Withdrawing it gets `not_pending`.
- **Rescheduling** changes only a scheduled grant's start, any number of times. An exclusion's can't
  be changed. A refusal leaves the grant as it was, and is the first of these that applies:
  1. 409 `not_scheduled`, if the grant isn't `scheduled`, or its start has come.
  2. 400 `bad_dates`, unless the new start is after now and before the grant's end.
  3. 409 `all_excluded`, for a move whose approval would get that with the new start.
  4. For a partner, 409 `needs_operator`, if the new start is earlier than the present one, whatever
     anyone holds or has had cut out. For an operator, 409 `address_taken`, as for an approval.
- **Changes** are whole blocks to put in and take out of the gateway's list. If a /24 shrinks to a
  /25, the /24 is removed and the /25 is added. So apply both at once, or the additions first. On
  409 `unknown_version`, as after a restore from a backup, fetch the whole list.
- **The quota** is 2,000 blocks in a partner's pending, scheduled and live grants. A request that
  would go past it gets 409 `too_many_blocks`, but a move doesn't count the grant that it replaces.
  So a partner at its quota renews by a move to the same blocks. For its other requests, both grants
  count until the old one is over.
- **To take up a suggestion,** request its blocks with `replaces`. `too_many_blocks` means that
  exclusions break it into more than one request may have. Request wider blocks that span those
  gaps, since the exclusions apply to the new grant too.
- **Traffic** is kept for up to 20,000 addresses of each partner. Past that limit, a new address
  marks the partner's whole block around it as in use, so suggestions get looser but stay safe. A
  grant that would be `already_tight` is `too_much_traffic` if any of its open addresses is in such
  a block of several addresses. It may be wider than it needs to be.

## What's proved

The proofs are about what the service decides. Any change, even an expiry, an ending or a cut, can
still fail for lack of memory or disk. Reading a request, passing on its values and writing the
reply are only tested. The store is trusted to work as documented.

These hold after every change that a route or a job can make, starting from an empty store. "Live"
and "started" mean saved as such, which a background job does when the date comes.

- The list covers exactly the addresses that are in a partner's live grant and in none of that
  partner's started exclusions. So when a grant expires, the addresses of another live grant stay
  open.
- Its blocks never overlap, and no list that covers the same addresses is shorter.
- No address belongs to two partners, or is booked to two for the same moment. Data from before
  there were bookings starts out that way too.
- No grant becomes live, and no exclusion starts, before the `starts_at` that it shows, by the
  server's clock. An exclusion that has started stays started until it's lifted.
- A gateway with any earlier version is sent exactly the blocks that have joined and left the list
  since, and the current version. It's never told that its version is unknown, unless a backup was
  restored. This rests on two things that are checked on every change (below).
- Traffic that's on record stays there for at least 30 days after it was reported, by the server's
  clock.
- No partner is removed. No grant gets other blocks or a later end date, or changes once it's
  rejected, expired or ended.
- A grant that has started never goes back to being scheduled. While one stays scheduled, only its
  start can change, and only from one time that's still to come to another.
- A grant's end date is brought forward only by ending it, or for a move that replaces it, has
  started, and wasn't all cut out. That no route closes a grant early in some other way is only
  tested.
- A change that gives a live grant an address back restarts its 7 days' wait for a suggestion,
  unless that would shorten the wait. No other change moves it, except a new start for a grant
  that's still scheduled.

These are proved of the functions that the routes and the job call:

- **Saving.** A grant or an exclusion is saved as given, and no other is touched, except that a lift
  restarts those 7 days. That an approval keeps the start that was asked for is only tested.
- **Clashes.** With nothing overdue, an approval or a lift is refused as a clash if, and only if,
  that partner and another would hold one address at some moment from now on. Ending a grant or
  cutting out a range is never refused as a clash. The refusal's `from`, `block` and `held_by` are
  only tested, as are all refusals that this section doesn't name.
- **Starts and expiries.** The job gives every grant and exclusion the status that its dates call
  for, all in one change, and otherwise changes only the end dates that moves set. No partner's
  access keeps a scheduled grant from opening. The list then has no address that wasn't due to be
  held. It has every one that was, whoever had it before, unless a move of its holder's has just
  begun. That an unchanged list keeps its version is only tested.
- **Waits.** The wait before a read of the list succeeds only once all that was due when it began
  has been saved, so the list then goes by the dates. An approval or a lift always waits like that
  first. The wait for one partner's addresses does the same for that partner's dates, and its grants
  are only read once it has been found to have nothing overdue. That the job runs on time, that the
  other reads do wait, and that reports and other writes come after what was due, are only tested.
- **Moves.** When a scheduled move starts, however late the job runs, a live old grant ends at the
  move's start plus the overlap, or at the date that it already had, whichever is sooner. If all of
  the move was cut out at its start, that date stays. A move is `all_excluded` if, and only if, the
  old grant is still live and all of the new one is cut out at its start. That an approval refuses
  such a move, and begins the overlap of one that starts at once, are only tested.
- **Rescheduling.** It saves the new start, and changes nothing else in any grant or exclusion, nor
  which addresses are listed. Until that start, the job doesn't open the grant or shorten another
  for it. With nothing overdue, it's refused if, and only if, one of the four reasons under Routes
  applies, so whether a partner is refused goes by its own records alone. That a partner's call is
  never treated as an operator's, which error is sent, and that the version stays, are only tested.
- **Withdrawals.** A call is counted against the day's limit once at most, and only after its
  deletion has succeeded and wasn't a repeat. How much it counts for is only tested.
- **Holders.** A lookup gives the partner that holds an address, and nobody only if none does.
- **Traffic.** Each reported address is recorded for the partner that holds it, and nothing is
  recorded for a partner outside what it holds.
- **Suggestions.** One keeps each address that's in the grant, hasn't been cut out, and is on record
  as the partner's traffic, so `no_traffic` means that there's none. It has no address that's
  outside the grant or was cut out. That a `tighter` one fits in a request is checked on every call.
  How tight it is, that only exclusions can keep it from fitting, and that old traffic does get
  forgotten, are only tested.
- **Verdicts.** A grant is `too_early` until exactly 7 days after the latest of its approval, its
  start and the lifts that gave it an address back. It's never `already_tight` if the limit on
  traffic has marked a block with any of its open addresses, and never `too_much_traffic` otherwise.
  That blocks are marked only past 20,000 addresses is only tested.

## What's checked on every change

A change that fails one of these saves nothing:

- Only an operator decides on a grant, makes its start earlier, or changes partners, keys and
  exclusions. A partner changes only its own grants, and a grant's status only moves forward. Any
  change may carry out a start, an expiry or a move that's due.
- A new version's id sorts after the earlier ones, and the store names the same edited blocks each
  time that it's asked. The store promises both, but a proof can't see that.

## What's only tested

- The whole service against a plain model, with IPv4 and IPv6, grants of several blocks, requests
  that wait, start dates, rescheduling, clashes, moves, exclusions, traffic, suggestions, restarts,
  outages, and a clock that's set both ways.
- That an expired grant is never served, through restarts, clock changes and disk faults, and that
  an acknowledged approval survives them. That a handover leaves the list and its version alone
  through those too, and that an acknowledged rescheduling survives them.
- That no caller puts off the saving of what's due: slow/renewals.py renews 360,000 blocks among 600
  callers, and slow/handover.py makes calls at a large handover. This rests on how the store queues
  writes (see src/writes.stet). They take about 15 minutes, so run them by hand, as in
  `PROGRAM=tmp/main PORT=8090 slow/renewals.py`.
- That a grant's record shows the status that its dates call for, or gets 503, on a slow or full
  disk.
- That the day's limit counts each withdrawn request once, through repeats, races and a full disk.
- Who may read what, and that a partner can't tell from any reply whether another exists, or has a
  request, a grant, a booking, an exclusion, a key or traffic. That covers counts, orders, ids,
  refusals and the wait for what's overdue. It doesn't cover how long a reply takes otherwise, or
  the `x-request-id` of a 5xx, which counts everyone's requests.
  A partner whose request is approved does learn that nobody else held those addresses.
- The quota, against a plain count: a partner within it can always request a move that adds no
  blocks, and never gets past 2,500.
- That a partner can't fill the server's memory without an operator's approvals (test/flood.py).
- Reading and writing blocks as text.
- Size: test/largest.py builds a list of 58,000 blocks, with partners at their limits, and compares
  it with Python's. On four cores, fetching it took about 10 ms, and the slowest change about 0.15
  s. test/bookings.py hands over 20,000 blocks at one instant, while a gateway reads without pause.
  It also reschedules 500 blocks over 1,500 other grants and 250 exclusions, in about 10 ms.
  test/crowd.py searches for clashes among 600,000 blocks, which took 0.2 to 0.7 s.
