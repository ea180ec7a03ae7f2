// Rules that the tests of more than one command use.
import ../helpers

// In 2024 gross is worked out from net, and from 2025 net is worked out from gross.
pub const prices: Text = helpers.source([
  "value net: money\nvalue gross: money",
  "provision reg 2; from 2024-01-01; through 2024-12-31; then net = 100",
  "provision reg 3; from 2024-01-01; through 2024-12-31; then gross = net * 120%",
  `provision reg 2; from 2025-01-01 by "Pricing Order"; then net = gross / 120%`,
  `provision reg 3; from 2025-01-01 by "Pricing Order"; then gross = 150`,
])

pub const taxes: Text = helpers.source([
  "value tax: money\nprovision reg 1; from 2024-01-01; then tax = gross - net",
  prices,
])

// A schedule of fees by length, which ends with a last resort.
pub const vessels: Str = "fact length: number\nvalue fee: money"
pub const short_band: Str = `provision reg 1(a); says "A vessel under 10 metres pays £20."; from 2024-01-01; when length < 10; then fee = 20`
pub const long_band: Str = `provision reg 1(b); says "A vessel over 20 metres pays £90."; from 2024-01-01; when length > 20; then fee = 90`
pub const any_other: Str = `provision reg 1(c); says "In any other case, the fee is £50."; from 2024-01-01; otherwise; then fee = 50`
