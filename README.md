# wagon
A library for C programs that finds where a row of axles strains each timber of a bridge most.
