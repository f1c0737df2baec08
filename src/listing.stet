// The list of every definition, with the uses that are linked to it.
import ./audit { Audit }
import ./citations
import ./report
import ./term_index { DefinitionId }

// As in: "Fee", defined at agreement.txt:12, applies throughout.
pub fn heading(audit: Audit, id: DefinitionId) -> Text {
  definition = audit.definition(id)
  place = citations.location(audit.contract, definition.term)
  "{report.term_name(audit, id)}, defined at {place}, applies {citations.scope(audit.contract, definition)}\n"
}

pub fn definitions_with_uses(audit: Audit) -> Text {
  var entries = List.filled_by(audit.terms.definitions.size, id => heading(audit, id))
  for use in audit.mentions.uses {
    entries[use.definition] += citations.cite(audit.contract, use.span)
  }

  entries.join("\n")
}
