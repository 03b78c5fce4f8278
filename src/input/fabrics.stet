// The fabrics that the orders and the inspection table name.
import ./names { name_key }

// Gives every spelling of a fabric as the first one seen, so that fabrics compare with `==`.
pub type Fabrics { spellings: Map<Text, Text> = Map() }
  claim every key, spelling in @spellings { name_key(spelling) == key }

pub fn Fabrics.new() -> Fabrics { Fabrics {} }

pub fn Fabrics.named(edit self, name: Str) -> Text {
  claim name_key(result) == name_key(name)

  @spellings.get_or_insert(name_key(name), name)
}
