#include "truss.h"

#include <math.h>

enum { L0, L1, L2, L3, L4, L5, L6, U1, U2, U3, U4, U5, JOINT_COUNT };

// The unknowns are the timbers' forces and three reactions. Each joint gives two equations.
enum { UNKNOWNS = 2 * JOINT_COUNT };

static const struct {
  const char *name;
  int from, to;
} timbers[TIMBER_COUNT] = {
  {"chord L0-L1", L0, L1}, {"chord L1-L2", L1, L2}, {"chord L2-L3", L2, L3},
  {"chord L3-L4", L3, L4}, {"chord L4-L5", L4, L5}, {"chord L5-L6", L5, L6},
  {"chord U1-U2", U1, U2}, {"chord U2-U3", U2, U3}, {"chord U3-U4", U3, U4},
  {"chord U4-U5", U4, U5}, {"post L1-U1", L1, U1},  {"post L2-U2", L2, U2},
  {"post L3-U3", L3, U3},  {"post L4-U4", L4, U4},  {"post L5-U5", L5, U5},
  {"brace L0-U1", L0, U1}, {"brace L1-U2", L1, U2}, {"brace L2-U3", L2, U3},
  {"brace L4-U3", L4, U3}, {"brace L5-U4", L5, U4}, {"brace L6-U5", L6, U5},
};

const char *truss_timber_name(int timber) { return timbers[timber].name; }

static double x_of(int joint) { return PANEL_LENGTH * (joint <= L6 ? joint : joint - L6); }
static double y_of(int joint) { return joint <= L6 ? 0 : TRUSS_HEIGHT; }

// Makes the equations diagonal by Gauss-Jordan elimination. Returns false if they're singular.
static bool eliminate(double rows[UNKNOWNS][UNKNOWNS + 1]) {
  for (int column = 0; column < UNKNOWNS; column++) {
    int pivot = column;
    for (int row = column; row < UNKNOWNS; row++) {
      if (fabs(rows[row][column]) > fabs(rows[pivot][column])) pivot = row;
    }
    if (fabs(rows[pivot][column]) < 1e-9) return false;

    for (int i = 0; i <= UNKNOWNS; i++) {
      double held = rows[column][i];
      rows[column][i] = rows[pivot][i];
      rows[pivot][i] = held;
    }

    for (int row = 0; row < UNKNOWNS; row++) {
      if (row == column) continue;
      double factor = rows[row][column] / rows[column][column];
      for (int i = column; i <= UNKNOWNS; i++) rows[row][i] -= factor * rows[column][i];
    }
  }
  return true;
}

bool truss_solve(const double loads[BEAM_COUNT], double forces[TIMBER_COUNT]) {
  double rows[UNKNOWNS][UNKNOWNS + 1] = {{0}};
  for (int timber = 0; timber < TIMBER_COUNT; timber++) {
    int from = timbers[timber].from, to = timbers[timber].to;
    double dx = x_of(to) - x_of(from), dy = y_of(to) - y_of(from), length = hypot(dx, dy);
    rows[2 * from][timber] = dx / length;
    rows[2 * from + 1][timber] = dy / length;
    rows[2 * to][timber] = -dx / length;
    rows[2 * to + 1][timber] = -dy / length;
  }

  // There's a pin at L0, and a roller at L6.
  rows[2 * L0][TIMBER_COUNT] = 1;
  rows[2 * L0 + 1][TIMBER_COUNT + 1] = 1;
  rows[2 * L6 + 1][TIMBER_COUNT + 2] = 1;
  for (int beam = 0; beam < BEAM_COUNT; beam++) rows[2 * beam + 1][UNKNOWNS] = loads[beam] / 2;

  if (!eliminate(rows)) return false;
  for (int timber = 0; timber < TIMBER_COUNT; timber++) {
    forces[timber] = rows[timber][UNKNOWNS] / rows[timber][timber];
  }
  return true;
}
