# The same as basin.txt, but the bed rises all the way inland. The same warm spell pushes the
# glacier back, but then it stops, and slowly returns. All lengths are in meters.

cell_length 500
width       60000

#     distance    bed  thickness
point        0    400        900
point    40000      0       1250
point   110000   -330       1330
point   160000   -550        750
point   175000   -625        500
point   260000  -1000          0
point   400000  -1000          0

#       years  snowfall  ocean melt
spin_up  5000      0.55         1.2
period    100      0.55         1.2
period    100      0.55          30
period   1300      0.55         1.2

# The study compares those periods with a climate that stays cool.
#     snowfall  ocean melt
usual     0.55         1.2

# It also asks how things would end if the warming stopped after each of these years.
#       first  last  step
stop_in   110   200    10
