# Made-up regulations for a mooring permit, with one set of amendments.

fact born: date
fact route: one of "online", "post"
fact commercial: yes or no
fact lifeboat: yes or no
fact veteran: yes or no

value fee: money
value permit_charge: money
value standard_charge: money
value handling_charge: money
value age: whole number

provision reg 1
  says "An applicant's age is counted in completed years."
  from 2024-04-01 by "Mooring Fees Regulations 2024"
  then age = years_between(born, today)

provision reg 2
  says "The fee is the permit charge plus the handling charge."
  from 2024-04-01 by "Mooring Fees Regulations 2024"
  then fee = permit_charge + handling_charge

provision reg 3(1)
  says "The standard charge is £120."
  from 2024-04-01 by "Mooring Fees Regulations 2024"
  through 2026-03-31 by "Amendment Regulations 2026, reg 2"
  then standard_charge = 120

provision reg 3(1)
  says "The standard charge is £135."
  from 2026-04-01 by "Amendment Regulations 2026, reg 2"
  then standard_charge = 135

provision reg 3(2)
  says "The permit charge is the standard charge."
  from 2024-04-01 by "Mooring Fees Regulations 2024"
  then permit_charge = standard_charge

provision reg 4(1)
  says "An applicant under 25 pays half, rounded down to a whole pound."
  from 2024-04-01 by "Mooring Fees Regulations 2024"
  overrides reg 3(2)
  when age < 25
  then permit_charge = round_down(standard_charge * 50%, 1)

provision reg 4(2)
  says "But for a commercial vessel, that applicant pays 90%."
  from 2024-04-01 by "Mooring Fees Regulations 2024"
  overrides reg 4(1)
  when age < 25 and commercial
  then permit_charge = standard_charge * 90%

provision reg 4(3)
  says "Despite paragraph (2) and regulation 4A, a lifeboat's permit is free."
  from 2024-04-01 by "Mooring Fees Regulations 2024"
  overrides reg 4(2), reg 4A
  when lifeboat
  then permit_charge = 0

# The drafter forgot young veterans: nothing ranks this against reg 4(1) or reg 4(2), so it can
# conflict with either.
provision reg 4A
  says "A veteran pays £40."
  from 2026-10-01 by "Amendment Regulations 2026, reg 3"
  overrides reg 3(2)
  when veteran
  then permit_charge = 40

provision reg 5(1)
  says "There is no handling charge."
  from 2024-04-01 by "Mooring Fees Regulations 2024"
  then handling_charge = 0

provision reg 5(2)
  says "But an application by post has a handling charge of £7.50."
  from 2024-04-01 by "Mooring Fees Regulations 2024"
  through 2026-03-31 by "Amendment Regulations 2026, reg 4"
  overrides reg 5(1)
  when route is "post"
  then handling_charge = 7.50
