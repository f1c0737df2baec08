// The tree of a contract's parts: its schedules, clauses and lettered items.
import ./labels { Label, Unit }
import ./paragraphs { Paragraph }
import ./tokens { Span }

// A position in `Outline.parts`.
pub type PartId = Int

// The agreement, together with all of its schedules.
pub const whole_contract: PartId = 0

// How the items of one list are counted. Those such as 1. may nest, so they have their depth.
pub type Counter = letter | roman | capital | capital_roman | digits | bullet | numbered(Int)

pub data Part {
  name: Text,      // as in "Schedule 1, clause 2.1(a)"
  key: Text = "",  // what a reference finds it by, as in "schedule 1" or "2.1(a)"
  label: Label? = none,
  counter: Counter? = none,
  parent: PartId? = none,  // the part whose text it's placed in
  owner: PartId? = none,   // the schedule of an annex that's placed outside it
  span: Span,
}

// Returns the part that this one belongs to.
pub fn Part.outer(self) -> PartId? { @owner else @parent }

// A file of its own that has no heading is a schedule without a label.
pub fn Part.unit(self) -> Unit { @label?.unit else :schedule }

pub type Outline {
  pub readonly parts: List<Part>,
  by_key: Map<Text, List<PartId>> = Map(),
  // All that belongs to each schedule whose span lacks one of its annexes, or has another's.
  scattered: Map<PartId, List<Span>> = Map(),
  current: PartId = whole_contract,  // The narrowest part that's still open.
}

pub fn Outline.new() -> Outline {
  Outline { parts: [Part { name: "the agreement", span: Span { start: 0, end: 0 } }] }
}

// Returns a part and those that it's inside, from the narrowest out, without the whole contract.
pub fn Outline.enclosing(self, part: PartId) -> List<PartId> {
  var chain = List<PartId>(), at = part
  while @parts[at].outer() is some(outer) {
    chain.push(at)
    at = outer
  }

  chain
}

// Returns the narrowest schedule or annex that a part is or is in, or else the whole contract.
pub fn Outline.home(self, part: PartId) -> PartId {
  @enclosing(part).first_where(id => @parts[id].unit().is_attachment()) else whole_contract
}

// Returns all the text that belongs to a part. A schedule takes in its annexes, wherever they are.
pub fn Outline.extent(self, part: PartId) -> List<Span> {
  if @scattered.get(part) is some(spans) { spans } else { [@parts[part].span] }
}

// As `extent`, for all the parts from `first` to `last`.
pub fn Outline.range_extent(self, first: PartId, last: PartId) -> List<Span> {
  outer = @parts[first].outer()
  if not @parts[first].unit().is_attachment() or @parts[last].outer() != outer {
    return [Span { ..@parts[first].span, end: @parts[last].span.end }]
  }

  var spans = List<Span>()
  for id in first..=last {
    if @parts[id].outer() == outer { spans.append(@extent(id)) }
  }

  spans
}

// Returns the parts with this key in `within`. A schedule's clauses aren't the agreement's.
pub fn Outline.find(self, key: Str, within: PartId) -> List<PartId> {
  found = @by_key.get(key) else return []
  inside = @extent(within).flat_map(span => {
    first = found.partition_point(id => @parts[id].span.start < span.start)
    end = found.partition_point(id => @parts[id].span.start < span.end)
    found[first..end].filter(id => id > within or @parts[id].span.start < @parts[within].span.start)
  })

  inside.filter(id => @parts[id].unit().is_attachment() or @home(id) == @home(within))
}

// What `key_of` gives for a schedule that has no number.
pub const sole_schedule_key = "schedule "

pub fn key_of(label: Label) -> Text {
  match label.unit {
    :clause => label.id
    :item => if label.id.is_empty() { "" } else { "({label.id})" }
    :schedule | :annex | :part | :article => "{label.noun?.name else ""} {label.id}"
  }
}

// Returns the narrowest part that a token is in.
pub fn Outline.part_at(self, at: Int) -> PartId {
  var id = @parts.partition_point(part => part.span.start <= at) - 1
  while not @parts[id].span.has(at) and @parts[id].parent is some(parent) { id = parent }
  id
}

// Ends the open parts at `end`, from the narrowest out, for as long as they pass the test.
fn Outline.close_while(edit self, end: Int, should_close: fn(PartId, Part) -> Bool) {
  while @parts[@current].parent is some(parent) and should_close(@current, @parts[@current]) {
    @parts[@current].span.end = end
    @current = parent
  }
}

// A paragraph without a label comes after a list, and isn't in its last item.
pub fn Outline.close_items(edit self, end: Int) {
  @close_while(end, (_, part) => part.unit() == :item)
}

pub fn Outline.close_file(edit self, end: Int) {
  @close_while(end, (_, _) => true)
  @parts[whole_contract].span.end = end
}

fn Outline.push(edit self, take part: Part) {
  part.parent = @current
  @current = @parts.size
  @by_key.get_or_insert(part.key, []).push(@current)
  @parts.push(part)
}

pub fn Outline.open_unlabeled_schedule(edit self, name: Str, start: Int) {
  @push(Part { name, span: Span { start, end: start } })
}

// Whether an (i), a (v) or an (x) that could be the next letter is in a roman list.
fn Outline.is_among_numerals(self, item: Label, later: [Paragraph]) -> Bool {
  next = later.first_where(each => each.label is not none)?.label?.id else ""
  if item.id == "i" { return next == "ii" }

  // A numeral has no roman list of its own, and isn't followed by the letter after its own.
  @parts[@current].label?.id == "i{item.id}" and next is not "i" | "w" | "y"
}

fn Outline.counter_of(self, item: Label, later: [Paragraph]) -> Counter {
  first = item.id.get(0) else return :bullet
  if item.list_depth > 0 { return :numbered(item.list_depth) }
  if first.is_digit() { return :digits }

  // (i) is a letter if it comes after (h), unless the items around it are numerals.
  follows_letter = item.id.size == 1 and @enclosing(@current).any(id => {
    @parts[id].counter is some(:letter | :capital) and @parts[id].label?.id.get(0) == first - 1
  })

  if labels.is_roman(item.id) and (not follows_letter or @is_among_numerals(item, later)) {
    if item.is_upper { :capital_roman } else { :roman }
  } else {
    if item.is_upper { :capital } else { :letter }
  }
}

fn Outline.open_item(edit self, item: Label, start: Int, later: [Paragraph]) {
  counter = @counter_of(item, later)
  if @enclosing(@current).first_where(id => @parts[id].counter == counter) is some(sibling) {
    @close_while(start, (id, _) => id >= sibling)
  }

  parent = @parts[@current]
  written = if item.is_upper { key_of(item).upper_ascii() } else { key_of(item) }
  is_suffix = parent.unit() is :clause | :item or written.is_empty()
  @push(Part {
    name: if is_suffix { "{parent.name}{written}" } else { "{@prefix()}paragraph {written}" },
    key: if is_suffix and not written.is_empty() {
      parent.key + key_of(item)
    } else {
      key_of(item)
    },
    label: item,
    counter,
    span: Span { start, end: start },
  })
}

// Returns the "Schedule 1, " that begins the name of a part that's opened now.
fn Outline.prefix(self) -> Text {
  outer = @enclosing(@current).first_where(id => @parts[id].unit() is :schedule | :annex | :part)
    else return ""
  "{@parts[outer].name}, "
}

fn can_hold(outer: Part, inner: Label) -> Bool {
  if outer.unit() == :clause and inner.unit == :clause {
    return inner.id.starts_with("{outer.key}.")
  }

  Int(outer.unit()) < Int(inner.unit)
}

// Whether a label only repeats the heading of a part, as it may on each of a schedule's pages.
fn Outline.is_repeated_by(self, id: PartId, label: Label) -> Bool {
  part = @parts[id]
  owner = part.label?.owner else @parts[part.parent else whole_contract].key
  part.key == key_of(label) and (label.owner is none or label.owner == owner)
}

// Begins the part that has this label, and ends those that it can't be inside. `later` has the
// paragraphs after it.
pub fn Outline.open(edit self, label: Label, start: Int, later: [Paragraph] = []) {
  if label.unit == :item { return @open_item(label, start, later) }

  key = key_of(label)
  if label.unit.is_attachment()
      and @enclosing(@current).first_where(id => @is_repeated_by(id, label)) is some(repeated) {
    // A schedule goes on after another's annex.
    if label.unit == :schedule
        and @parts[@home(@current)].label?.owner is some(owner)
        and owner != key {
      @close_while(start, (id, _) => id > repeated)
    }

    return
  }

  @close_while(start, (_, part) => not can_hold(part, label))

  // Clause 7.1 is in clause 7, even if that has no heading.
  (top, rest) = label.id.cut('.')
  if label.unit == :clause and rest is not none and @parts[@current].unit() != :clause {
    @open(Label { ..label, noun: none, id: top }, start)
  }

  name = @prefix() + label.name()
  @push(Part { name, key, label, span: Span { start, end: start } })
}

fn without(spans: [Span], cut: Span) -> List<Span> {
  spans
    .flat_map(span => [
      Span { ..span, end: min(span.end, cut.start) },
      Span { ..span, start: max(span.start, cut.end) },
    ])
    .filter(span => not span.is_empty())
}

fn Outline.attach(edit self, id: PartId, owner: PartId) {
  annex = @parts[id]
  if annex.parent is some(host) and host != whole_contract {
    @scattered[host] = without(@extent(host), annex.span)
  }

  @scattered[owner] = @extent(owner) + [annex.span]
  @parts[id].owner = owner

  name = "{@parts[owner].name}, {(annex.label else panic("an annex has a label")).name()}"
  for edit part in @parts[id..] {
    if not annex.span.has(part.span.start) { break }
    part.name = name + part.name.trim_prefix(annex.name)
  }
}

// Gives each annex to the schedule that it's headed "to". All the files have to be closed first.
pub fn Outline.attach_annexes(edit self) {
  for id in 0..@parts.size {
    named = @by_key.get(@parts[id].label?.owner else continue) else continue
    owner = named.last_where(each => each < id) else named[0]
    if owner != @parts[id].parent { @attach(id, owner) }
  }
}
