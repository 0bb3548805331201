// The rows that the server saves.
import unicode
import ../share/measures { Power, Remark }

pub type UserName = Text
  where not it.is_blank() and it.char_count() <= 100, "Enter a name of up to 100 characters."

pub type TurbineName = Text
  where not it.is_blank() and it.char_count() <= 40, "Enter a name of up to 40 characters."

// What the lab calls a pressure, such as "Dry season". It may be empty.
pub type PressureLabel = Text where it.char_count() <= 40, "Keep this to 40 characters."

// Each whole kilowatt from `lowest` to `highest` is one of its levels.
pub data Turbine {
  name: TurbineName,
  description: Remark = "",
  lowest: Power,
  highest: Power,
  is_in_service: Bool = true,
} where lowest <= highest

pub fn Turbine.name_key(self) -> Text { unicode.name_key(@name) }
