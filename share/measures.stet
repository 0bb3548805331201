// What the lab measures. A form shows the message that follows each `where`.

pub const max_power = 1_000

// A turbine's output, in whole kilowatts.
pub type Power = Int where 1 <= it <= max_power, "Enter a whole number of kW, from 1 to 1,000."

// The water's pressure at the inlet, in whole kilopascals.
pub type Pressure = Int where 1 <= it <= 20_000, "Enter a whole number of kPa, from 1 to 20,000."

// A comment that someone types, which may be empty.
pub type Remark = Text where it.char_count() <= 300, "Keep this to 300 characters."
