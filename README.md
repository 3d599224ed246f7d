# Partner address allowlist

A travel site opens its search feed only to its partners' network addresses, and this HTTP service
keeps the list of them. Partners request IPv4 and IPv6 blocks for a limited time, and the site's
operators approve them. The gateways in front of the feed fetch the compiled list, or its changes
since any earlier version. They also report traffic, from which the service suggests tighter blocks.

The service makes three promises, and [each is proved](#whats-proved):

1. The list covers exactly the allowed addresses, with the fewest blocks that don't overlap.
2. One address never belongs to two partners at once.
3. When a grant expires, the addresses that another live grant covers stay open.

## Terms

- A **block** is a starting address and a prefix length, such as 192.0.2.0/24.
- A **grant** gives a partner some blocks until an end date. It begins as a pending **request**.
  Once it's approved it is **live**, or **scheduled** if it was booked for a later start.
- A **move** is a grant that replaces one of the partner's live grants, as when it changes servers.
  Both are open for an **overlap** that the partner chooses, and then the old one expires.
- A **cut** takes a range away from one partner, whatever its grants say, as when the range has been
  sold. An operator makes it, and its record is an **exclusion**.
- A **lift** removes an exclusion, which gives the range back.
- A **handover** passes addresses from one partner to another at one instant, with no gap.
- A **clash** is when two partners would hold one address at the same moment.
- A start or an expiry is **overdue** if its date has come, but the service's background job hasn't
  saved it yet. That usually lasts only a moment, and calls that depend on it wait.

## Running it

Build the service, and start it with a token for an operator and one for a gateway:

    stet build
    export OPERATOR_TOKENS=olga:a-long-random-operator-token
    export GATEWAY_TOKENS=edge:a-long-random-gateway-token
    tmp/main

Both settings are lists of `name:token` pairs, separated by commas. It listens on `HOST` (127.0.0.1)
and `PORT` (8080), answers to the names in `HOSTS`, and keeps its data in the folder `DATA` (data).

In another Bash shell, add a partner and give it a key. Then ask for a block as that partner,
approve it, cut a range out and fetch the list:

    api() { curl -s "127.0.0.1:8080$2" -H "Authorization: Bearer $1" "${@:3}"; echo; }
    field() { sed -E "s/.*\"$1\":\"([^\"]*)\".*/\1/"; }
    operator=a-long-random-operator-token gateway=a-long-random-gateway-token

    api $operator /partners --json '{"id": "acme"}'
    key=$(api $operator /partners/acme/keys -X POST | field key)
    grant=$(api $key /partners/acme/grants \
      --json '{"blocks": ["192.0.2.0/24"], "ends_at": "2035-01-01T00:00:00Z"}' | field id)
    api $operator /partners/acme/grants/$grant/approve -X POST
    api $operator /partners/acme/exclusions --json '{"block": "192.0.2.64/26", "reason": "sold"}'
    api $gateway /allowlist
    # {"version":"…","blocks":["192.0.2.0/26","192.0.2.128/25"]}

## Booking ahead

A request or an exclusion with a `starts_at` takes effect by itself at that time. To go on from
above, Acme books **a move** to new servers for a Saturday, with a day's overlap:

    move=$(api $key /partners/acme/grants --json '{
      "blocks": ["198.51.100.0/24"],
      "starts_at": "2034-06-03T00:00:00Z", "ends_at": "2035-01-01T00:00:00Z",
      "replaces": {"grant": "'$grant'", "overlap_seconds": 86400}}' | field id)
    api $operator /partners/acme/grants/$move/approve -X POST
    # {…,"status":"scheduled",…}

The new block opens on Saturday, and only then is the old grant's end brought forward to Sunday.
Until Saturday its dates stand, so no other partner can book what the move will free. To call the
move off, `end` the scheduled grant, which leaves the old one as it was.

To **put the move off** by a week, Acme gives it a new start, which needs no new approval:

    api $key /partners/acme/grants/$move/reschedule --json '{"starts_at": "2034-06-10T00:00:00Z"}'
    # {…,"status":"scheduled",…,"starts_at":"2034-06-10T00:00:00.000Z",…}

Nothing now happens on the first Saturday, and the overlap begins on the second. Another partner can
book the block for the week between at once, so only an operator can give that week back to Acme.

For **a handover,** cut the range out from its holder, and start the next partner's grant at the
same instant. If the holder's grant ends then anyway, it needs no exclusion.

    api $operator /partners --json '{"id": "bolt"}'
    api $operator /partners/acme/exclusions \
      --json '{"block": "192.0.2.128/25", "starts_at": "2034-03-01T00:00:00Z"}'
    next=$(api $operator /partners/bolt/grants --json '{
      "blocks": ["192.0.2.128/25"],
      "starts_at": "2034-03-01T00:00:00Z", "ends_at": "2035-01-01T00:00:00Z"}' | field id)
    api $operator /partners/bolt/grants/$next/approve -X POST

At midnight the range passes to Bolt, and the list and its version stay as they were. To call that
off, end Bolt's grant and then lift the exclusion.

## Routes

Callers send a bearer token. An operator may use every route, and a partner only its own. Below, `…`
is `/partners/:partner`.

| Route | For | What it does |
|-|-|-|
| `POST /partners`, `GET /partners` | operators | Adds a partner, from `{id}`, or lists them |
| `POST …/keys`, `DELETE …/keys/:id` | operators | Issues a key, which is shown once, or revokes one |
| `GET …`, `GET …/keys` | the partner | Shows the partner, or its keys' ids |
| `POST …/grants` | the partner | Requests `{blocks, ends_at}`, and optionally `starts_at`. For a server move, add `replaces: {grant, overlap_seconds}` |
| `GET …/grants`, `GET …/grants/:id` | the partner | Shows grants, newest first. Each is `pending`, `rejected`, `scheduled`, `live`, `expired` or `ended` |
| `DELETE …/grants/:id` | the partner | Withdraws a pending request, and deletes it |
| `POST …/grants/:id/reschedule` | the partner | Gives a scheduled grant a new start, from `{starts_at}` |
| `POST …/grants/:id/end` | the partner | Ends a live or scheduled grant now |
| `GET …/grants/:id/suggestion` | the partner | Gives the `verdict` `too_early` or `no_traffic`, or else `already_tight`, `too_much_traffic`, `tighter` or `too_many_blocks` with `blocks` |
| `GET …/addresses`, `GET …/exclusions` | the partner | Shows the blocks that it holds now, or its exclusions, started or not |
| `GET /requests` | operators | Lists the pending requests, oldest first |
| `POST …/grants/:id/approve`, `POST …/grants/:id/reject` | operators | Decides on a request |
| `POST …/exclusions`, `DELETE …/exclusions/:id` | operators | Cuts `{block, reason}` out from the partner, now or from `starts_at`, or lifts that |
| `GET /addresses/:address` | operators | Says which partner holds an address |
| `GET /allowlist` | gateways | Gives `{version, blocks}` |
| `GET /allowlist/changes?since=VERSION` | gateways | Gives `{version, added, removed}` |
| `POST /traffic` | gateways | Reports `{addresses}` that have just used the feed |
| `GET /healthz` | anyone | Says that the service is up |

- **Pages.** Lists of records take `limit`, and `from`, which is the `next` of the page before.
- **Errors** are `{error, message}`. A request that doesn't start before it ends gets 400
  `bad_dates`. An approval or a lift that would have two partners hold one address, now or later,
  gets 409 `address_taken`. That says `from` when they first would, with a `block` and whom it's
  `held_by` then. While the grant that a move replaces is live, the move's approval gets 409
  `all_excluded` if the partner's exclusions will cover all of its addresses at its start. The
  request stays pending.
- **A scheduled grant** runs from its `starts_at` up to, but not including, its `ends_at`. Until it
  starts, its suggestion or a move from it gets 409 `not_live`. Withdrawing it gets `not_pending`.
- **Rescheduling** changes only a scheduled grant's start, any number of times. An exclusion's can't
  be changed. A refusal leaves the grant as it was, and is the first of these that applies:
  1. 409 `not_scheduled`, if the grant isn't `scheduled`, or its start has come.
  2. 400 `bad_dates`, unless the new start is after now and before the grant's end.
  3. 409 `all_excluded`, for a move whose approval would get that with the new start.
  4. For a partner, 409 `needs_operator`, if the new start is earlier than the present one, whatever
     anyone holds or has had cut out. For an operator, 409 `address_taken`, as for an approval.
- **Changes** are whole blocks to put in and take out of the gateway's list. If a /24 shrinks to a
  /25, the /24 is removed and the /25 is added. So apply both at once, or the additions first. On
  409 `unknown_version`, as after a restore from a backup, fetch the whole list.
- **The quota** is 2,000 blocks in a partner's pending, scheduled and live grants. A request that
  would go past it gets 409 `too_many_blocks`, but a move doesn't count the grant that it replaces.
  So a partner at its quota renews by a move to the same blocks. For its other requests, both grants
  count until the old one is over.
- **To take up a suggestion,** request its blocks with `replaces`. `too_many_blocks` means that
  exclusions break it into more than one request may have. Request wider blocks that span those
  gaps, since the exclusions apply to the new grant too.
- **Traffic** is kept for up to 20,000 addresses of each partner. Past that limit, a new address
  marks the partner's whole block around it as in use, so suggestions get looser but stay safe. A
  grant that would be `already_tight` is `too_much_traffic` if any of its open addresses is in such
  a block of several addresses. It may be wider than it needs to be.

## Take care

**Watch for 503s, and not just `/healthz`.** While an expiry or a start can't be saved, as on a full
disk, gateways get 503 `expiry_overdue`. A gateway that keeps its last list then leaves the expired
addresses open, and `/healthz` still says 200. After five seconds, a traffic report gets that 503
too, and so does a read of a grant, an ending or a cut if its partner has something overdue. Nothing
was saved, so try again.

**Leave enough memory.** All of the data is held there, including every version of the list. A list
of 230,000 blocks needed 160 MB, and with 128 MB the expiry that led to it couldn't be saved.

All that's due at once is saved as one change, so leave memory for the largest. On four cores,
200,000 blocks that expired together took a second and 135 MB. Handing over 20,000 blocks took 0.8
s, and 60,000 took 3 s. Much more than that gives gateways 503 until it's saved. Writes wait their
turn meanwhile, which for a renewal of 360,000 blocks was about 30 s.

These can catch you out too:

- Restoring old data brings back the grants that were ended, and the keys that were revoked, since.
- A clock that's briefly ahead expires and opens grants for good.
- A booked move closes only the grant that it names, and not a renewal of that grant.
- Ending or cutting out a move after its start, or putting it off past the old grant's end, can
  leave the partner with nothing.
- An outage counts toward a suggestion's 7 days, and a grant with traffic from over 500 scattered
  subnets can be `already_tight`.
- One malformed address gets a whole traffic report refused. A gateway that sends an
  `idempotency-key` gets 100,000 reports a day.

## What's proved

The proofs are about what the service decides, and they trust the store to work as documented. Any
change can still fail for lack of memory or disk. Here "live" and "started" mean saved as such.

These hold after every change that a route or a job can make, starting from an empty store:

- **The list** covers exactly the addresses that are in a partner's live grant and in none of that
  partner's started exclusions. So when a grant expires, the addresses of another live grant stay
  open. Its blocks never overlap, and no list that covers the same addresses is shorter.
- **No address** belongs to two partners, or is booked to two for the same moment.
- **A gateway** with any earlier version is sent exactly the blocks that have joined and left the
  list since, unless a backup was restored. This rests on two checks that run on every change.
- **Nothing starts early,** by the server's clock, and what has started is never scheduled again.
- **A grant** never gets other blocks or a later end, and never changes once it's rejected, expired
  or ended. While it stays scheduled, only its start can change. Its end date is brought forward
  only by ending it, or by a move from it that has started and wasn't all cut out.
- **A lift** that gives a live grant an address back restarts its 7 days' wait for a suggestion, and
  never shortens that wait.
- **No partner** is removed, and recorded traffic is kept for at least 30 days.

These are proved of the functions that the routes and the job call:

- **Clashes.** With nothing overdue, an approval or a lift is refused as a clash if, and only if,
  that partner would have one, now or later. An ending or a cut is never refused as a clash.
- **Starts and expiries.** The job gives every grant and exclusion the status that its dates call
  for, in one change, and no partner's access keeps a scheduled grant from opening. The list then
  has just the addresses that were due to be held, less any that a move has just closed.
- **Waits.** The wait for the list succeeds only once all that was due when it began has been saved,
  and an approval or a lift always waits like that first. A partner's grants are shown only after it
  has been found to have nothing overdue.
- **Moves.** When a scheduled move starts, a live old grant ends after the overlap or at its own end
  date, whichever is sooner. If all of the move is cut out at its start, the old date stays.
- **Rescheduling** saves the new start, and changes nothing else in any grant or exclusion. With
  nothing overdue, it's refused if, and only if, one of the four reasons under Routes applies.
- **A withdrawal** counts against the day's limit once at most, and only after it has succeeded.
- **Holders and traffic.** A lookup gives the partner that holds an address, and nobody only if none
  does. Each reported address is recorded for its holder, and for no other partner.
- **A suggestion** keeps each of the grant's open addresses that's on record as the partner's
  traffic, and has none that's outside the grant or cut out. It's `too_early` until exactly 7 days
  after the latest of the grant's approval, its start and the lifts that gave it an address back.
  It's never `already_tight` if the limit on traffic has marked any of the grant's open addresses,
  and never `too_much_traffic` otherwise.

## What's checked on every change

These aren't proved, but a change that fails one saves nothing:

- Only an operator decides on a grant, makes its start earlier, or changes partners, keys and
  exclusions. A partner changes only its own grants, and a grant's status only moves forward. Any
  change may carry out a start, an expiry or a move that's due.
- A new version's id sorts after the earlier ones, and the store names the same edited blocks each
  time that it's asked. The store promises both, but a proof can't see that.

## What's only tested

Everything else is only tested, mostly by running the real server on a simulated network, disk and
clock. That includes the following:

- **The routes** read each request, pass its values on and write the reply. That covers blocks as
  text, which error is sent and what it says, telling a partner's call from an operator's, and every
  refusal that isn't named above.
- **The whole service** agrees with a plain model, through generated calls, restarts, outages and a
  clock that's set both ways.
- **An approval** keeps the start that was asked for, refuses a move that's all cut out, and begins
  the overlap of one that starts at once. Only an ending or a move closes a grant early.
- **The version** stays the same for as long as the list does.
- **The job** runs on time, reads of the list do wait for it, and other writes come after what was
  due. No caller can put it off, which rests on how the store queues writes (see src/waits.stet).
- **Through crashes and disk faults,** an expired grant is never served, a handover leaves the list
  alone, and an acknowledged approval or rescheduling is kept. On a slow or full disk, a grant's
  record shows the status that its dates call for, or gets 503.
- **A partner** can't read another's records, or tell from any reply that they exist. The tests
  cover the wait for what's overdue, but not how long a reply takes otherwise, or the `x-request-id`
  of a 5xx. A partner whose request is approved does learn that nobody else held those addresses.
- **The limits** on blocks, withdrawals and traffic count as they should. A partner never gets past
  2,500 blocks, and can't fill the server's memory without an operator's approvals.
- **A suggestion** is as tight as NOTES.md says, and old traffic is forgotten. That a `tighter` one
  fits in a request is also checked on every call.
- **At full size,** the built server's list of 58,000 blocks matches one that Python works out. On
  four cores, fetching it took 10 to 50 ms, and the slowest change about 0.2 s. Looking for a clash
  among 600,000 blocks took 0.2 to 0.7 s.

To run the proofs and the tests, use `stet prove --thorough` and `stet test --thorough --scripts`.
Those leave out the largest handover and renewals, which take about 15 minutes:

    stet build
    PROGRAM=tmp/main PORT=8090 slow/handover.py
    PROGRAM=tmp/main PORT=8090 slow/renewals.py
