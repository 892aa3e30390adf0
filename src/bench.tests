// A make-believe optical bench, for the other tests.
import math { pi }
import random
import ./bessel { Order }
import ./misfit { Fit }
import ./noise { Height, Noise }
import ./peaks { Group, Measurements, Peak, SignedOrder }
import ./scoring { Trial }

pub const usual_noise = Noise { floor: 3.0, background: 1.0, scatter: 0.02 }

// Bessel's integral by the midpoint rule, which is exact to rounding while order + depth is well
// under 800.
pub fn plain_jn(order: Int, depth: F64) -> F64 {
  var sum = 0.0
  for i in 0..400 {
    angle = pi * (F64(i) + 0.5) / 400.0
    sum += (F64(order) * angle - depth * angle.sin()).cos()
  }

  sum / 400.0
}

pub data Bench {
  strength: F64,
  total: F64 = 1000.0,
  noise: Noise = usual_noise,
  seed: Int? = none,  // Without one, the heights are exact.
}

pub fn Bench.height(self, volts: F64, order: Order) -> F64 {
  @total * plain_jn(order, @strength * volts).powi(2)
}

// Measures each order at each voltage.
fn Bench.peaks(self, voltages: [F64], orders: [Order]) -> List<Peak> {
  var found = List<Peak>(), rng = random.new(@seed else 0)
  for volts in voltages {
    for order in orders {
      var height = @height(volts, order)
      if @seed is not none { height += @noise.deviation(height) * rng.normal() }
      found.push(Peak { volts, order, reading: @noise.reading(height) })
    }
  }

  found
}

pub fn Bench.measure(self, voltages: [F64], orders: [Order]) -> Measurements {
  Measurements(@peaks(voltages, orders), @noise)
}

// A spectrum that's taken while the laser has `power` times its usual power.
pub data Scan { power: F64, voltages: List<F64>, orders: List<Order> }

pub fn Bench.measure_drifting(self, scans: [Scan]) -> Measurements {
  groups = List.filled_by(scans.size, i => {
    scan = scans[i]
    drifted = Bench {
      ..self,
      total: @total * scan.power,
      seed: @seed.map(seed => seed * scans.size + i),
    }

    Group { label: "{i}", peaks: drifted.peaks(scan.voltages, scan.orders) }
  })

  Measurements.labeled(groups, @noise)
}

// A trial of one spectrum.
pub fn made_up_trial(strength: F64, total: F64, misfit: F64) -> Trial {
  Trial { strength, fits: [Fit { total, misfit }], misfit }
}

// A peak as it's read with the usual floor.
pub fn peak(volts: F64, order: SignedOrder, height: Height) -> Peak {
  Peak { volts, order, reading: usual_noise.reading(height) }
}

pub const dim_and_bright: List<Scan> = [
  Scan { power: 0.5, voltages: [1.0], orders: [0, 1, 5] },
  Scan { power: 40.0, voltages: [2.0, 3.0], orders: [0, 1] },
]
