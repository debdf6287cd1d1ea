// Lemmas for the proofs in sheet.stet.
part of sheet

import ../amounts

proof fn joining_keeps_each_section(sections: [Text]) {
  claim every section in sections { sections.join("\n").contains(section) }

  if sections.size > 1 {
    joining_keeps_each_section(sections[..sections.size - 1])
    prove sections.join("\n")
      == sections[..sections.size - 1].join("\n") + "\n" + sections[sections.size - 1]
  }
}

proof fn causes_add_up_as_shown(rows: [List<Text>], dispute: Dispute, precision: Precision) {
  require rows.size == dispute.causes().size + 4
  require every at, cause in dispute.causes() { has_amount(rows[at + 2], cause.change, precision) }

  claim rows[2..rows.size - 2].sum(row => volume_in(row))
    == dispute.buyer.volume.units - dispute.seller.volume.units
  claim rows[2..rows.size - 2].sum(row => price_in(row, precision))
    == dispute.buyer.price.units - dispute.seller.price.units
}

spec fn has_amount(row: [Text], amount: Amount, precision: Precision) -> Bool {
  volume_in(row) == amount.volume.units and price_in(row, precision) == amount.price.units
}
