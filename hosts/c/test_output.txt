# The glacier that test_output.c also makes by hand. No setting has its usual value, and in year 4
# grounded ice runs off the end of the bed, so that no two columns of the table agree.

cell_length       1000
width             15000
softness          2e-17
friction          30000
calving_thickness 330  # This is enough to break the shelf.

point     0   100  700
point  4000  -500  600
point  8000  -700  300
point 10400  -100  420

spin_up 2  0.75   1
period  3  0.5    2
period  4  0.25  40
period  2  1.5    2
