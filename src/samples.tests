// Cable files that several modules' tests share.
import ./cable
import ./chain { Chain }

pub const strait: Str = embed "../examples/strait.json"
pub const pacific: Str = embed "../examples/pacific.json"

// Returns the Strait's file with each place that has `from` changed.
pub fn strait_with(from: Str, to: Str) -> Text {
  expect strait.contains(from)
  strait.replace(from, to)
}

pub fn chain_of(source: Str) -> Chain { chain.of(cable.read(source)) }
