// The words that the audit's claims are stated in. None of this runs.
part of audit

spec fn are_companions(companions: [List<DefinitionId>], principal: [DefinitionId]) -> Bool {
  companions.size == principal.size and every id, others in companions {
    every other: Int {
      others.has(other) == (0 <= other < principal.size and other != id and principal[other] == id)
    }
  }
}

// Whether a use is of a definition's own term, or of another name that it's given in the same
// breath.
spec fn Audit.is_own_term(self, id: DefinitionId, use: Use) -> Bool {
  all = @terms.definitions
  own = all.get(id) else return false
  all.get(use.definition)?.head == own.head or any headword: Headword {
    @terms.mentions(headword, @contract.tokens, use.span.start, use.span.end)
      and all[headword.definition].head == own.head
  }
}

// Whether a definition is an extension, and adds to the meaning that another has.
spec fn Audit.extends(self, id: DefinitionId, other: DefinitionId) -> Bool {
  @terms.definitions.get(id)?.form == :extension
    and @referrals.sources.get(id) is some(own)
    and @referrals.sources.get(other) is some(others)
    and any source in own { others.has(source) }
}

spec fn Audit.shares_meaning(self, id: DefinitionId, other: DefinitionId) -> Bool {
  @referrals.principal.get(id) == @referrals.principal.get(other)
    or @refers_to(other, id)
    or @extends(id, other)
}

// Whether a use is inside this definition, which only adds to the one that it's linked to.
spec fn Audit.extends_around(self, id: DefinitionId, use: Use) -> Bool {
  @terms.definitions.get(id) is some(definition)
    and definition.meaning.start <= use.span.start < definition.meaning.end
    and @extends(id, use.definition)
}

spec fn Audit.is_in_own_extension(self, use: Use) -> Bool {
  any id in 0..@terms.definitions.size { @extends_around(id, use) }
}

// Whether a use is in the meaning of its own definition, or of one that's shared with that.
spec fn Audit.is_in_own_meaning(self, use: Use) -> Bool {
  any id, definition in @terms.definitions {
    definition.meaning.start <= use.span.start < definition.meaning.end
      and @shares_meaning(id, use.definition)
  }
}

// Whether a use of one definition counts for another, which it refers to or gives way to.
spec fn Audit.counts_for(self, id: DefinitionId, other: DefinitionId) -> Bool {
  @refers_to(id, other) or @referrals.principal.get(id) == other
}

// Whether some use outside a definition's own meaning and its extensions is linked to it.
spec fn Audit.has_use(self, id: DefinitionId) -> Bool {
  definition = @terms.definitions.get(id) else return false
  any use in @mentions.uses {
    use.definition == id
      and not definition.meaning.start <= use.span.start < definition.meaning.end
      and not @is_in_own_extension(use)
  }
}

// Whether a definition shares its meaning with no other, as a pointer and an extension do.
spec fn Audit.stands_alone(self, id: DefinitionId) -> Bool {
  every other: Int {
    (@referrals.principal.get(other) == id) == (other == id)
      and not @refers_to(id, other)
      and not @refers_to(other, id)
  }
}

spec fn Audit.is_of_other_term(self, id: DefinitionId, use: Use) -> Bool {
  not @is_own_term(id, use)
    and @referrals.principal.get(use.definition) != @referrals.principal.get(id)
}

// Whether a link is by a use in its source's meaning, to that use's definition or what that adds
// to.
spec fn Audit.is_link_by(self, link: Link, use: Use) -> Bool {
  source = @terms.definitions.get(link.source) else return false
  used = @terms.definitions.get(use.definition) else return false
  source.meaning.start <= use.span.start < source.meaning.end
    and link.words == use.span
    and if used.form == :extension {
      @referrals.principal.get(use.definition) == link.target
    } else {
      link.target == use.definition
    }
}

// Whether another definition is an extension that gives way to this one.
spec fn Audit.is_extended_by(self, id: DefinitionId, other: DefinitionId) -> Bool {
  other != id
    and @referrals.principal.get(other) == id
    and @terms.definitions.get(other)?.form == :extension
}

// Whether some use in these words is linked to a definition.
spec fn Audit.is_used_in(self, span: Span, id: DefinitionId) -> Bool {
  any use in @mentions.uses {
    span.start <= use.span.start < span.end and use.definition == id
  }
}

// Whether a definition points to another, or adds to one that has a wider scope.
spec fn Audit.refers_to(self, id: DefinitionId, other: DefinitionId) -> Bool {
  @referrals.targets.get(id) is some(targets) and targets.has(other)
}

// Whether a reader of one definition needs another: its words use that, it refers to that, or one
// of the two gives way to the other.
spec fn Audit.needs(self, id: DefinitionId, other: DefinitionId) -> Bool {
  opaque
  (@terms.definitions.get(id) is some(definition) and @is_used_in(definition.passage, other))
    or @refers_to(id, other)
    or @referrals.principal.get(id) == other
    or @referrals.principal.get(other) == id
}

// Whether a definition points to another or adds to it, whatever their scopes.
spec fn Audit.builds_on(self, id: DefinitionId, other: DefinitionId) -> Bool {
  @refers_to(id, other) or @is_extended_by(other, id)
}

// Whether these words use a definition, or have another that builds on it.
spec fn Audit.is_needed_in(self, span: Span, other: DefinitionId) -> Bool {
  opaque
  @is_used_in(span, other) or any id, definition in @terms.definitions {
    span.start <= definition.term.start < span.end and @builds_on(id, other)
  }
}
