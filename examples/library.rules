# A case gives the facts, and provisions define the values.
fact age: whole number
value fee: money

provision reg 3
  says "The fee for a library card is £12."
  from 2024-04-01 by "Fees Regulations 2024"
  then fee = 12

provision reg 4(1)
  says "But a child pays £6."
  from 2024-04-01 by "Fees Regulations 2024"
  through 2026-03-31 by "Amendment Regulations 2026"
  overrides reg 3
  when age < 18
  then fee = 6
