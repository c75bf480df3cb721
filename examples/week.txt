Booked 2 of 5 candidates. The old scheduler books 2.

Schedules
  Jo: Mon 2027-01-11 (confirmed)
    09:00-09:45  security  Cy
    09:45-10:15  values    Bo, Di
  Kim: Mon 2027-01-11 (unchanged)
    13:00-14:00  coding  Ada
    14:00-14:30  values  Bo, Di

Interviewer loads
  Week of 2027-01-11
    Ada  1 of 3
    Bo   2 of 5
    Cy   1 of 1
    Di   2 of 4
