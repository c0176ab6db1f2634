// What the tests and the scripts mean when they say that a pulse keeps its strength.

// It's within a tenth of the strength that it has `alone`, unless it's allowed to lose more.
pub fn keeps_strength(found: F64, alone: F64, least_share: F64 = 0.9) -> Bool {
  least_share < found / alone < 1.1
}
