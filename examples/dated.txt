start 2027-04-01
units yards
closed 2027-04-02 to 2027-04-03

green 1
  reference 350
  hole 5 angle 10
  hole 7 angle 100
  hole 8 angle 225
  avoid 0 to 6 bearing 330 to 20 on 2027-05-01 to 2027-05-20  # new turf
  pin 8.5 angle 15 on 2027-06-12                              # the club championship
