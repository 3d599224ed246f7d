# Notes

## Open questions

- **Whom is a range cut out from?** SPEC.md doesn't say. Here an exclusion names one partner. It
  applies to all of that partner's grants, even later ones, until an operator lifts it, so a renewal
  can't reopen the range. Another partner can be granted the range, since it has changed hands.
- **When does a server move's overlap begin?** Here it begins when the new grant is approved, so a
  slow approval can't use it up. It never keeps the old grant past its approved end date.

## Rules that must always hold

1. The list opens an address if, and only if, it's in an approved grant that hasn't ended, and
   hasn't been cut out from that grant's partner.
2. The list's blocks never overlap, and no shorter list covers the same addresses.
3. One address never belongs to two partners at once.
4. When a grant ends, the addresses that another live grant covers stay open.
5. A gateway that applies the additions and removals since its version has exactly the current list.
6. A suggestion never drops an address that the partner is using, or adds one that it wasn't granted.
7. Only an operator can approve a grant or change an exclusion, and no partner can read or change
   another's records.
