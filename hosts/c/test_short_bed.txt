# A basin whose bed ends at 260 km, which cuts off its shelf from the spin-up on.

cell_length 500
width       60000

#     distance    bed  thickness
point        0    400       1100
point    40000      0       1450
point   110000   -850       2050
point   160000   -550        850
point   175000   -625        550
point   260000  -1000          0

#       years  snowfall  ocean melt
spin_up  5000      0.55           1
period    100      0.55           1
period    100      0.55          30
period   1300      0.55           1
