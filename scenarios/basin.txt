# A glacier that rests on a ridge, with a deep basin behind it. A warm spell pushes it off the
# ridge, and it goes on retreating long after the ocean has cooled. All lengths are in meters.

cell_length 500
width       60000

#     distance    bed  thickness
point        0    400        800
point    40000      0       1150
point   110000   -850       1750
point   160000   -550        750
point   175000   -625        450
point   260000  -1000          0
point   400000  -1000          0

#       years  snowfall  ocean melt
spin_up  5000      0.55         1.2
period    100      0.55         1.2
period    100      0.55          30
period   1300      0.55         1.2

# The study compares those periods with a climate that stays cool.
#     snowfall  ocean melt
usual     0.55         1.2

# It also asks how things would end if the warming stopped after each of these years.
#       first  last  step
stop_in   110   200    10
