// What the lab measures. A form shows the message that follows each `where`.

pub const max_power = 1_000

// A turbine's output, in whole kilowatts.
pub type Power = Int where 1 <= it <= max_power, "Enter a whole number of kW, from 1 to 1,000."

// The water's pressure at the inlet, in whole kilopascals.
pub type Pressure = Int where 1 <= it <= 20_000, "Enter a whole number of kPa, from 1 to 20,000."

pub type Percent = Decimal(2)

// The share of the water's power that a turbine puts out.
pub type Efficiency = Percent where 0 < it <= 100, "Enter a percentage above 0, and up to 100."

pub table Smoothness | label: Str {
  smooth             | "Smooth"
  rough              | "Rough"
}

// What an engineer found in one run.
pub data Measurement {
  power: Power,
  efficiency: Efficiency,
  smoothness: Smoothness,
  note: Remark = "",
}

const max_sweep_runs = 1_000

// Runs that were made on one turbine at one pressure, and are reported together.
pub type Sweep = List<Measurement>
  where it.size <= max_sweep_runs, "Report up to 1,000 runs at a time."

// A comment that someone types, which may be empty.
pub type Remark = Text where it.char_count() <= 300, "Keep this to 300 characters."
