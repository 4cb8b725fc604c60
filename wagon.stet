// Finds where a row of axles strains each timber of a bridge most.
