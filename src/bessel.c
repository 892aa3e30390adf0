// The C side of bessel.stet.
// cc: -lm
#define _DEFAULT_SOURCE  // jn isn't in ISO C.
#include <math.h>
#include "stet.h"

// The declaration makes the lists equally long, and keeps each order within an int.
static F64List bessel_jn(IntList orders, F64Slice depths) {
  F64List amplitudes = {stet_allocate(depths.size * sizeof(double)), depths.size};
  for (size_t i = 0; i < depths.size; i++) {
    amplitudes.data[i] = jn((int)orders.data[i], depths.data[i]);
  }
  return amplitudes;
}
