// Keeps an address from being booked to two partners for the same moment.
part of state

// Returns a partner's live and scheduled grants.
fn State.booked_grants(self, partner: Str) -> List<((Text, Text), Grant)> {
  @grants.all_with_key(it => it.live, partner).to_list()
    + @grants.all_with_key(it => it.scheduled, partner).to_list()
}

// Returns what a partner is due to hold from now on.
fn State.calendar_of(self, partner: Str, now: Moment) -> Calendar {
  bookings = @booked_grants(partner).flat_map(((_, row)) => {
    from = if row.status is :scheduled { max(row.start(), now) } else { now }
    row.blocks.map(block => Booking { block, from, until: row.ends_at })
  })

  cuts = @exclusions_of(partner).map(((_, row)) => {
    Onset { block: row.block, from: if row.is_scheduled { row.start() } else { now } }
  })

  Calendar { bookings, cuts }
}

// Fails with 409 if the partner and another are due to hold one address later on. Two live grants
// that ever clash do so now, which `compile` finds, so this only looks for a scheduled one's.
fn State.refuse_later_clash(self, partner: Str, now: Moment) {
  candidates = if @grants.count_by(it => it.scheduled, partner) > 0 {
    @grants.all_by(it => it.due.index).to_list()
  } else {
    @grants.all_by(it => it.scheduled).to_list()
  }

  if candidates.is_empty() { return }
  ours = @calendar_of(partner, now)
  wanted = BlockSet.of(ours.bookings.map(booking => booking.block))
  near = candidates.filter(((key, row)) => {
    key.0 != partner and wanted.find_any_overlap(row.blocks) is not none
  })

  clashes = Set.of(near.map(((key, _)) => key.0)).keys().filter_map(rival => {
    (copy rival, try ours.first_clash(@calendar_of(rival, now).near(wanted)))
  })

  if clashes.min_by(((_, clash)) => clash.from) is some((rival, clash)) {
    fail address_taken(clash, rival)
  }
}

fn address_taken(clash: Onset, holder: Str) -> error.Error {
  error.with_sentence(
    error.conflict(code: "address_taken"),
    "Another partner holds some of these addresses.",
    [("block", "{clash.block}"), ("held_by", holder), ("from", time.format(clash.from))],
  )
}
