// The calls into the older C module in legacy/. legacy.c answers the port.

// No weather on Earth is outside this range.
pub type Fahrenheit = Int where -150 <= it <= 150

pub data Temperatures { high: Fahrenheit, low: Fahrenheit }

pub port Legacy {
  // Returns the running total of degree days before each day, and then after the last.
  degree_day_totals(days: [Temperatures]) readonly -> List<Size>
    guarded claim result.size == days.size + 1
}
