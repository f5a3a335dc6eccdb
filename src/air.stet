// The moisture at which wood settles in a given air.
import ./units { Celsius, Humidity, Moisture, Percent }

// A place is known by the moisture at which wood settles there. These are two types so that one
// can't be passed for the other.
pub data Room { settles_at: Moisture }
pub data Destination { settles_at: Moisture }

// This is the Hailwood-Horrobin equation, with the constants of the USDA's Wood Handbook.
pub fn equilibrium_moisture(temperature: Celsius, humidity: Humidity) -> Moisture {
  t = F64(temperature)
  w = 349.0 + 1.29 * t + 0.0135 * t * t
  k = 0.805 + 0.000736 * t - 0.00000273 * t * t
  k1 = 6.27 - 0.00938 * t - 0.000303 * t * t
  k2 = 1.91 + 0.0407 * t - 0.000293 * t * t

  kh = k * F64(humidity) / 100.0
  dissolved = kh / (1.0 - kh)
  bound = (k1 * kh + 2.0 * k1 * k2 * kh * kh) / (1.0 + k1 * kh + k1 * k2 * kh * kh)
  percent = Percent.from_float(1800.0 / w * (dissolved + bound), :half_up)
    else panic("no divisor comes near zero")
  Moisture(percent)
}

// These are from the Handbook's table.
expect equilibrium_moisture(21.1, 30) == 6.2
expect equilibrium_moisture(21.1, 65) == 12.0
expect equilibrium_moisture(26.7, 80) == 15.7
expect equilibrium_moisture(48.9, 50) == 8.2

test "wood is never drier in damper air" (temperature: Celsius, a: Humidity, b: Humidity) {
  expect equilibrium_moisture(temperature, min(a, b))
    <= equilibrium_moisture(temperature, max(a, b))
}
