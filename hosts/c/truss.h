// A stand-in for the engineer's own model: a covered bridge with two multiple-kingpost trusses, which
// share each load equally. Lengths are in inches, and weights in pounds.
//
//        U1--U2--U3--U4--U5
//       / | / | / | \ | \ | \      Each lower joint carries a floor beam.
//     L0-L1--L2--L3--L4--L5-L6
#ifndef TRUSS_H
#define TRUSS_H

#include <stdbool.h>

enum { PANEL_LENGTH = 120, TRUSS_HEIGHT = 90, BEAM_COUNT = 7, TIMBER_COUNT = 21 };

const char *truss_timber_name(int timber);

// Finds each timber's force, with tension positive, for a downward load on each floor beam. Returns
// false if the truss is unstable.
bool truss_solve(const double loads[BEAM_COUNT], double forces[TIMBER_COUNT]);

#endif
