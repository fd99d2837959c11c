Roster
  2027-01-11  06:00-14:00  mon-early  ann
  2027-01-11  14:00-22:00  mon-late   cy   from dev, in cy#1
  2027-01-12  06:00-14:00  tue-early  bo
  2027-01-13  14:00-22:00  wed-late   eve  from cy, in cy#1
  2027-01-14  06:00-14:00  thu-early  dev  from eve, in cy#1
  2027-01-15  10:00-14:00  fri-short  eve
  2027-01-16  08:00-18:00  sat-long   bo   from fay, in bo#2
  2027-01-17  10:00-16:00  sun-short  fay  from bo, in bo#2

Trades: 2 completed, 1 collided, 1 expired
  ann#1 collided at 17.6s: cy had reserved wed-late for cy#1
    ann: mon-early for tue-early
    bo: tue-early for wed-late
    cy: wed-late for mon-early
  cy#1 completed at 20.0s
    cy: wed-late for mon-late
    dev: mon-late for thu-early
    eve: thu-early for wed-late
  bo#1 expired at 100.0s: the store didn't hear from fay between 36.5s and 96.5s; down in that time: fay
    bo: sun-short for sat-long
    fay: sat-long for sun-short
  bo#2 completed at 280.6s
    bo: sun-short for sat-long
    fay: sat-long for sun-short

Offers that weren't traded
  ann keeps mon-early
    tue-early would fit, but no circle with it was completed
  bo keeps tue-early
    wed-late went to eve in cy#1
  eve keeps fri-short
    mon-late went to cy in cy#1
    tue-early would put eve over 780 minutes in the week that includes 2027-01-12
