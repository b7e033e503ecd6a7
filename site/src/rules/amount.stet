// A volume of water that remembers whether an estimate went into it. Other files can't write its
// fields, so adding, subtracting or printing an amount can't drop the mark.
pub type Amount { pub readonly tenths: Int, pub readonly is_estimated: Bool }

pub fn Amount.measured(tenths: Int) -> Amount { Amount { tenths, is_estimated: false } }

pub fn Amount.estimated(tenths: Int) -> Amount { Amount { tenths, is_estimated: true } }

pub fn Amount.total(parts: [Amount]) -> Amount {
  Amount {
    tenths: parts.sum(part => part.tenths),
    is_estimated: parts.any(part => part.is_estimated),
  }
}

pub fn Amount.plus(self, other: Amount) -> Amount {
  Amount { tenths: @tenths + other.tenths, is_estimated: @is_estimated or other.is_estimated }
}

pub fn Amount.minus(self, other: Amount) -> Amount {
  Amount { tenths: @tenths - other.tenths, is_estimated: @is_estimated or other.is_estimated }
}

pub fn Amount.abs(self) -> Amount {
  claim result.tenths == max(@tenths, -@tenths) and result.is_estimated == @is_estimated

  Amount { ..self, tenths: @tenths.abs() }
}

// The number of cubic meters, such as "8.4" or "≈ 8.4".
pub fn Amount.figure(self) -> Text {
  claim result.starts_with("≈") == @is_estimated

  mark = if @is_estimated { "≈ " } else { "" }
  sign = if @tenths < 0 { "−" } else { "" }
  "{mark}{sign}{@tenths.abs() / 10}.{@tenths.abs() % 10}"
}

pub fn Amount.with_unit(self) -> Text {
  claim result.starts_with("≈") == @is_estimated

  "{@figure()} m³"
}
