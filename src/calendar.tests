import ./samples { Range, block, host_count }

type Hour = Int where 0 <= it <= 5

data Stay { range: Range, from: Hour, until: Hour }
data Sale { range: Range, from: Hour }
data Plan { stays: List<Stay>, sales: List<Sale> }

fn time_at(hour: Int) -> Moment { Moment.epoch() + 1h * hour }

fn Plan.calendar(self) -> Calendar {
  Calendar.new(
    @stays.map(stay => Booking {
      block: block(stay.range.cidr()),
      from: time_at(stay.from),
      until: time_at(stay.until),
    }),
    @sales.map(sale => Onset { block: block(sale.range.cidr()), from: time_at(sale.from) }),
  )
}

fn Plan.holds(self, host: Int, hour: Int) -> Bool {
  @stays.any(stay => stay.range.has(host) and stay.from <= hour < stay.until)
    and not @sales.any(sale => sale.range.has(host) and sale.from <= hour)
}

test "the first clash is the one that's found by trying every host at every hour" (
  ours: Plan,
  theirs: Plan,
) {
  found = ours.calendar().first_clash(theirs.calendar())
  hosts = List.filled_by(host_count, host => host)
  for hour in 0..=5 {
    shared_hosts = hosts.filter(host => ours.holds(host, hour) and theirs.holds(host, hour))
    if shared_hosts.is_empty() { continue }
    clash = found else panic("a clash was missed")
    expect clash.from == time_at(hour) and block("192.0.2.0/27").contains(clash.block)
    for host in hosts {
      if clash.block.contains(block("192.0.2.{host}")) { expect shared_hosts.has(host) }
    }

    return
  }

  expect found is none
}

test "a block doesn't clash once the two partners' cuts cover it between them" {
  wide = Booking { block: block("2001:db8::/32"), from: time_at(1), until: time_at(9) }
  (lower, upper) = (block("2001:db8::/33"), block("2001:db8:8000::/33"))
  ours = Calendar.new([wide], [Onset { block: lower, from: time_at(0) }])
  in_time = Calendar.new([wide], [Onset { block: upper, from: time_at(1) }])
  too_late = Calendar.new([wide], [Onset { block: upper, from: time_at(2) }])
  expect ours.first_clash(in_time) is none
  expect ours.first_clash(too_late) == Onset { block: upper, from: time_at(1) }
}
