// When a session keeps a reference, which plates use it, and when it's discarded.
part of session

// A PLATE follows the choice of BIAS, and a REFERENCE is scored by its own polish. The latest plate
// then stays what it is, unless it's a reference that new terms discard.
spec fn Session.has_right_kind_after(self, before: Session, command: Command) -> Bool {
  if command is :begin_plate(_) {
    @latest_kind is :ordinary and @latest is :open(open) and @has_chosen(open.bias_source)
  } else if command is :begin_reference(_) {
    @latest_kind is :reference and @latest is :open(open) and open.bias_source is :own
  } else if before.latest_kind is :reference and before.loses_reference_to(command) {
    @latest_kind is :discarded_reference
  } else {
    @latest_kind == before.latest_kind
  }
}

// Each report of a reference puts it in place of the last, or leaves none if it's rejected or
// measured no line. Nothing else gives a reference, so **one that's discarded never comes back.**
spec fn Session.has_right_reference_after(self, before: Session, command: Command) -> Bool {
  if command is :end_plate | :amend(_) and before.latest_kind is :reference {
    @latest is :ended(last)
      and identical(@reference_origin, some(last.plate))
      and (@reference is not none)
        == (report.passes_test(last.plate) and scoring.measures_a_line(last.plate.measurements()))
  } else if before.loses_reference_to(command) {
    identical(@reference_origin, before.reference_origin) and @reference is none
  } else {
    @has_same_reference(before)
  }
}

spec fn Session.has_same_reference(self, other: Session) -> Bool {
  identical(@reference_origin, other.reference_origin) and identical(@reference, other.reference)
}

spec fn Session.loses_reference_to(self, command: Command) -> Bool {
  match command {
    :set_layout(sent) => @layout is some(last) and not is_same_size(last, sent)
    :set_criteria(sent) => @criteria is some(last) and not is_same_test(last, sent)
    else => false
  }
}

// Whether a plate that begins now should take its bias from `source`.
spec fn Session.has_chosen(self, source: BiasSource) -> Bool {
  match source {
    :own => @bias_choice is :own
    :left_in => @bias_choice is :left_in
    :reference(used) =>
      @bias_choice is :reference and @reference is some(kept) and identical(used, kept)
  }
}

spec fn Session.could_take_as_reference(self, origin: Plate) -> Bool {
  origin.bias_source is :own
    and @layout is some(layout)
    and is_same_size(layout, origin.layout)
    and @criteria is some(agreed)
    and is_same_test(agreed, origin.criteria)
}

// Whether `origin` passed its test, and the reference has its name and what its own polish found.
spec fn is_made_from(reference: Reference, origin: Plate) -> Bool {
  report.passes_test(origin)
    and reference.name == origin.name
    and scoring.is_bias_of(reference.bias, origin.measurements(), :own)
}

spec fn is_same_size(a: Layout, b: Layout) -> Bool { a.rows == b.rows and a.columns == b.columns }

spec fn is_same_test(a: Criteria, b: Criteria) -> Bool {
  a.full_effect == b.full_effect
    and a.min_controls == b.min_controls
    and a.min_z_prime == b.min_z_prime
}

// Amending the plate that it came from can't bring it back.
fn Session.discard_reference(edit self) {
  proved require @latest is not :open(_)

  @reference = none
  if @latest_kind is :reference { @latest_kind = :discarded_reference }
}

fn Session.chosen_source(self) -> BiasSource {
  match @bias_choice {
    :own => :own
    :left_in => :left_in
    :reference => :reference(@reference else fail Refusal.no_reference)
  }
}

// One that's rejected, or that measured no line, leaves no reference at all, since the client meant
// to stop using the last.
fn reference_from(finished: Report) -> Reference? {
  if finished.verdict is not :accepted or finished.bias.measured_no_line() { return none }
  Reference { name: finished.name, bias: finished.bias }
}
