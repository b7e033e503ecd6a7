import ./rules/amount { Amount }

pub view Volume(amount: Amount) {
  <span class.estimated={amount.is_estimated} style.white-space="nowrap">{amount.with_unit()}</span>
}
