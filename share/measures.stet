// What the lab measures. A form shows the message that follows each `where`.

pub const max_power = 1_000

// A turbine's output, in whole kilowatts.
pub type Power = Int where 1 <= it <= max_power, "Enter a whole number of kW, from 1 to 1,000."

// A comment that someone types, which may be empty.
pub type Remark = Text where it.char_count() <= 300, "Keep this to 300 characters."
