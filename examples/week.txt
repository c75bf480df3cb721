Booked 4 of 5 candidates. The old scheduler books 2.

Schedules
  Jo: Mon 2027-01-11 (confirmed)
    09:00-09:45  security  Cy
    09:45-10:15  values    Bo, Di
  Kim: Mon 2027-01-11 (revised)
    14:15-14:45  values  Bo, Di
    14:45-15:45  coding  Ada
  Lee: Tue 2027-01-12 (new)
    09:00-10:00  design  Ada
    10:00-11:00  coding  Bo
  Max: Mon 2027-01-11 (new)
    13:00-13:45  security  Di
    13:45-14:45  design    Ada

Interviewer loads
  Week of 2027-01-11
    Ada  3 of 3
    Bo   3 of 5
    Cy   1 of 1
    Di   3 of 4

Not booked
  Noor: short of interviewers for security
    security, not free when the candidate is: Di
    security, at the weekly limit: Cy
