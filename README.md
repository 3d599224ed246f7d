# Partner address allowlist

An HTTP service that grants partners temporary network access to a travel search feed, and compiles
their address ranges and exclusions into a compact list for gateways.
