start 2027-04-01
units yards

green 1
  reference 350
  steep 6 to 12 bearing 340 to 20
  hole 6 angle 30
