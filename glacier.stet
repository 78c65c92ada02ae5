// A flowline model of a glacier that ends in the sea, for a program in C to call.
