// Lemmas for the proofs in sheet.stet.
part of sheet

proof fn joining_keeps_each_section(sections: [Text]) {
  claim every section in sections { sections.join("\n").contains(section) }

  if sections.size > 1 {
    joining_keeps_each_section(sections[..sections.size - 1])
    prove sections.join("\n")
      == sections[..sections.size - 1].join("\n") + "\n" + sections[sections.size - 1]
  }
}

proof fn causes_add_up_as_shown(rows: [List<Text>], dispute: Dispute, precision: Precision) {
  require rows.size == dispute.list_causes.size + dispute.rule_causes.size + 4
  require every at, cause in dispute.list_causes {
    has_amount(rows[at + 2], cause.change, precision)
  }

  require every at, cause in dispute.rule_causes {
    has_amount(rows[dispute.list_causes.size + at + 2], cause.change, precision)
  }

  claim rows[2..rows.size - 2].sum(row => volume_in(row))
    == dispute.buyer.volume.units - dispute.seller.volume.units
  claim rows[2..rows.size - 2].sum(row => price_in(row, precision))
    == dispute.buyer.price.units - dispute.seller.price.units

  rules = rows[dispute.list_causes.size + 2..rows.size - 2]
  prove rules.sum(row => price_in(row, precision))
    == dispute.rule_causes.sum(cause => cause.change.price).units
}

spec fn has_amount(row: [Text], amount: Amount, precision: Precision) -> Bool {
  volume_in(row) == amount.volume.units and price_in(row, precision) == amount.price.units
}
