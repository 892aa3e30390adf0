// The C side of bessel.stet.
// cc: -lm
#define _DEFAULT_SOURCE  // jn isn't in ISO C.
#include <math.h>
#include "stet.h"

// Whether J_n is under e^-373 by Kapteyn's inequality, so that its square is 0 as a double.
static int has_no_share(int order, double depth) {
  if (order <= 10 || depth >= order) return 0;  // For a low order, jn is about as quick as this.
  double ratio = depth / order, root = sqrt(1 - ratio * ratio);
  return order * (root + log(ratio / (1 + root))) < -373;
}

// The declaration makes the lists equally long, and keeps each order within an int.
static F64List bessel_jn(IntList orders, F64Slice depths) {
  F64List amplitudes = {stet_allocate(depths.size * sizeof(double)), depths.size};
  for (size_t i = 0; i < depths.size; i++) {
    int order = (int)orders.data[i];
    double depth = depths.data[i];
    amplitudes.data[i] = has_no_share(order, depth) ? 0 : jn(order, depth);
  }
  return amplitudes;
}
