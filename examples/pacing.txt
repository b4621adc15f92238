start 2027-04-01
units yards

green 1
  reference 350
  steep 6 to 12 bearing 340 to 20
  hole 5.6 angle 11

green 2
  reference 350
  hole 5.6 angle 11
