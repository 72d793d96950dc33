// The amounts and thresholds that people type.
import json
import ./core/budget { Euros }

// What a controller may enter. A merged line may come to more.
pub type Amount = Typed where 0 <= it.euros <= 1_000_000_000, "must be 0 to 1000000000"

// `Euros` alone would read 12.500 as 12.50, where its writer may have meant 12,500.
pub type Typed { pub readonly euros: Euros }

pub Typed is StandIn {
  As = json.RawJson
  rejection = "must be an amount of euros, with at most 2 digits after the point"

  fn stand_in(self) -> json.RawJson { json.encode_raw(@euros) }

  fn from_stand_in(take value: json.RawJson) -> Typed? {
    written = json.try_decode<Text>(value.text()) else copy value.text()
    if digits_after_point(written) > 2 { return none }
    Typed { euros: try json.try_decode<Euros>(value.text()) }
  }
}

fn digits_after_point(number: Str) -> Int {
  (_, rest) = number.cut('.')
  fraction = rest else return 0
  fraction.bytes.find_where(byte => not byte.is_digit()) else fraction.size
}
