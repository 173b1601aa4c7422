// What one connection has agreed, and what each command does to that.
import ./bias { BiasSource, Reference }
import ./layout { Layout }
import ./plate { Plate }
import ./position { Position }
import ./protocol { BiasChoice, Command }
import ./quality { Criteria }
import ./refusal { Refusal }
import ./report { Report }
import ./scoring

// The plate that began last. Once it has ended, it's kept for AMEND until the next one begins.
type LatestPlate = no_plate | open(Plate) | ended(EndedPlate)

// A plate that has been reported, and how many times it has been amended since.
data EndedPlate { plate: Plate, amendments: Size }

// A REFERENCE is discarded if the layout's size or the controls' test changes after it.
type PlateKind = ordinary | reference | discarded_reference

// It can't be copied, so a command can't be undone, or lost on a copy.
pub unique type Session {
  layout: Layout? = none,
  criteria: Criteria? = none,
  bias_choice: BiasChoice = :own,
  reference: Reference? = none,
  latest: LatestPlate = :no_plate,
  latest_kind: PlateKind = :ordinary,
  last_reference: ProofOnly<Plate?> = proof_only(none),  // the latest, as amended, even if rejected
}
  // **A plate is judged by the layout and the test that were agreed when it began.**
  claim if @latest is :open(open) {
    @layout == open.layout and @criteria is some(agreed) and identical(agreed, open.criteria)
  }

  // **A plate never begins with a reference that stands rejected or replaced,** or that was read
  // at another size or under another test.
  claim if @latest is :open(open) and open.bias_source is :reference(used) {
    @reference is some(kept) and identical(used, kept)
  }

  claim if @reference is some(kept) {
    @last_reference is some(origin)
      and is_made_from(kept, origin)
      and @layout is some(layout)
      and is_same_size(layout, origin.layout)
      and @criteria is some(agreed)
      and is_same_test(agreed, origin.criteria)
  }

  // **A reference that's kept has found the bias of some row or column.**
  claim if @reference is some(kept) { kept.bias.rows.size + kept.bias.columns.size > 0 }

  claim if @latest is :open(open) and @latest_kind is :reference { open.bias_source is :own }

  // **No later plate loses a bias that was found with a well that's been amended out.**
  claim if @latest is :ended(last) and @latest_kind is :reference {
    identical(@last_reference, some(last.plate)) and @could_take_as_reference(last.plate)
  }

spec fn Session.could_take_as_reference(self, origin: Plate) -> Bool {
  origin.bias_source is :own
    and @layout is some(layout)
    and is_same_size(layout, origin.layout)
    and @criteria is some(agreed)
    and is_same_test(agreed, origin.criteria)
}

// Whether `origin` passed its test, and the reference has its name and what its own polish found.
spec fn is_made_from(reference: Reference, origin: Plate) -> Bool {
  report.passes_test(origin)
    and reference.name == origin.name
    and scoring.is_bias_of(reference.bias, origin.measurements(), :own)
}

spec fn is_same_size(a: Layout, b: Layout) -> Bool { a.rows == b.rows and a.columns == b.columns }

spec fn is_same_test(a: Criteria, b: Criteria) -> Bool {
  a.full_effect == b.full_effect
    and a.min_controls == b.min_controls
    and a.min_z_prime == b.min_z_prime
}

pub type Reply =
  | nothing
  | layout_set(Layout)
  | criteria_set
  | bias_set
  | report(Report, amendments: Size)

pub fn Session.new() -> Session {
  claim result.layout is none and result.criteria is none and result.latest is :no_plate
  claim result.bias_choice is :own and result.reference is none

  Session {}
}

// Which commands are valid, as README.md describes them.
spec fn Session.allows(self, command: Command) -> Bool {
  match command {
    :blank => true
    :set_layout(_) | :set_criteria(_) | :set_bias(_) => @latest is not :open(_)
    :begin_plate(_) => @latest is not :open(_)
      and @layout is not none
      and @criteria is not none
      and (@bias_choice is not :reference or @reference is not none)
    :begin_reference(_) => @latest is not :open(_) and @layout is not none and @criteria is not none
    :record(first, readings) =>
      @latest is :open(open) and open.awaits_readings(first, readings.size)
    :exclude(positions) => @latest is :open(open) and open.has_wells_at(positions)
    :end_plate => @latest is :open(_)
    :amend(positions) => @latest is :ended(last) and last.plate.has_wells_at(positions)
  }
}

spec fn Session.loses_reference_to(self, command: Command) -> Bool {
  match command {
    :set_layout(sent) => @layout is some(last) and not is_same_size(last, sent)
    :set_criteria(sent) => @criteria is some(last) and not is_same_test(last, sent)
    else => false
  }
}

// Whether a plate that begins now should take its bias from `source`.
spec fn Session.has_chosen(self, source: BiasSource) -> Bool {
  match source {
    :own => @bias_choice is :own
    :left_in => @bias_choice is :left_in
    :reference(used) =>
      @bias_choice is :reference and @reference is some(kept) and identical(used, kept)
  }
}

pub fn Session.apply(edit self, command: Command) -> Reply {
  // Every valid command is taken, and every other one is refused.
  claim succeeds == (old self).allows(command)

  // LAYOUT, CRITERIA and BIAS put in force what was sent, and say so. Nothing else changes the
  // terms.
  claim if succeeds and command is :set_layout(sent) {
    @layout == sent and result is :layout_set(shown) and shown == sent
  } else {
    @layout == old @layout and not (succeeds and result is :layout_set(_))
  }

  claim if succeeds and command is :set_criteria(sent) {
    @criteria is some(agreed) and identical(agreed, sent) and result is :criteria_set
  } else {
    identical(@criteria, old @criteria) and not (succeeds and result is :criteria_set)
  }

  claim if succeeds and command is :set_bias(sent) {
    @bias_choice == sent and result is :bias_set
  } else {
    @bias_choice == old @bias_choice and not (succeeds and result is :bias_set)
  }

  // Only PLATE and REFERENCE open a plate, which has the name that was sent and no earlier plate's
  // wells. A reference is scored by its own polish, whichever choice is in force.
  claim if succeeds and command is :begin_plate(name) {
    @latest is :open(open)
      and open.name == name
      and open.is_untouched()
      and @has_chosen(open.bias_source)
      and @latest_kind is :ordinary
  } else if succeeds and command is :begin_reference(name) {
    @latest is :open(open)
      and open.name == name
      and open.is_untouched()
      and open.bias_source is :own
      and @latest_kind is :reference
  } else {
    (old @latest is :open(_) or @latest is not :open(_))
      and if succeeds
          and (old self).loses_reference_to(command)
          and old @latest_kind is :reference {
            @latest_kind is :discarded_reference
          } else {
            @latest_kind == old @latest_kind
          }
  }

  // An open plate stays open, on the same terms, until END.
  claim if old @latest is :open(before) and command is not :end_plate {
    @latest is :open(after) and after.has_same_terms(before) and @latest_kind == old @latest_kind
  }

  // END and AMEND report the plate that they keep, and nothing else gives a report.
  claim (succeeds and result is :report(_, _)) == (succeeds and command is :end_plate | :amend(_))
  claim if succeeds and result is :report(sent, amendments) {
    @latest is :ended(last)
      and identical(sent, report.assess(last.plate))
      and amendments == last.amendments
  }

  // END keeps the open plate as it was. **AMEND does to it just what EXCLUDE would have,** and is
  // counted. Nothing else changes it, until the next plate begins.
  claim if succeeds {
    match command {
      :end_plate => old @latest is :open(before)
        and @latest is :ended(after)
        and identical(after.plate, before)
        and after.amendments == 0
      :amend(positions) => old @latest is :ended(before)
        and @latest is :ended(after)
        and after.plate.has_same_terms(before.plate)
        and after.plate.is_after_excluding(before.plate, positions)
        and after.amendments == before.amendments + 1
      :begin_plate(_) | :begin_reference(_) | :record(_, _) | :exclude(_) => @latest is :open(_)
      else => identical(@latest, old @latest)
    }
  }

  // Each report of a reference puts it in place of the last, or leaves none if it's rejected or
  // measured no line. Nothing else gives a reference, so **one that's discarded never comes back.**
  claim if succeeds and command is :end_plate | :amend(_) and old @latest_kind is :reference {
    @latest is :ended(last)
      and identical(@last_reference, some(last.plate))
      and (@reference is not none)
        == (report.passes_test(last.plate) and scoring.measures_a_line(last.plate.measurements()))
  } else if succeeds and (old self).loses_reference_to(command) {
    identical(@last_reference, old @last_reference) and @reference is none
  } else {
    identical(@last_reference, old @last_reference) and identical(@reference, old @reference)
  }

  // **A reading is never dropped or replaced, and nor is an exclusion.** READ and EXCLUDE change
  // just the wells that they name, and no other command changes any, even if it's refused.
  claim if old @latest is :open(before) and @latest is :open(after) {
    match command {
      :record(first, readings) => fails or after.is_after_reading(before, first, readings)
      :exclude(positions) => fails or after.is_after_excluding(before, positions)
      else => identical(after.wells, before.wells)
    }
  }

  match command {
    :blank => {}
    :set_layout(layout) => {
      @check_between_plates()
      if @layout is some(last) and not last.has_same_size(layout) { @discard_reference() }
      @layout = layout
      return :layout_set(layout)
    }
    :set_criteria(criteria) => {
      @check_between_plates()
      if @criteria is some(last) and not last.has_same_test(criteria) { @discard_reference() }
      @criteria = criteria
      return :criteria_set
    }
    :set_bias(choice) => {
      @check_between_plates()
      @bias_choice = choice
      return :bias_set
    }
    :begin_plate(name) => @begin(name, :ordinary)
    :begin_reference(name) => @begin(name, :reference)
    :record(first, readings) => {
      :open(plate) = edit @latest else fail Refusal.no_plate
      plate.record_from(first, readings)
    }
    :exclude(positions) => {
      :open(plate) = edit @latest else fail Refusal.no_plate
      plate.exclude_all(positions)
    }
    :end_plate => {
      :open(plate) = replace(edit @latest, :no_plate) else fail Refusal.no_plate
      return @conclude(plate, amendments: 0)
    }
    :amend(positions) => return @amend(positions)
  }

  :nothing
}

pub fn Session.has_open_plate(self) -> Bool { @latest is :open(_) }

fn Session.begin(edit self, name: Str, kind: PlateKind) {
  @check_between_plates()
  layout = @layout else fail Refusal.no_layout
  criteria = @criteria else fail Refusal.no_criteria
  source: BiasSource = if kind is :ordinary { @chosen_source() } else { :own }
  @latest = :no_plate  // This frees the last plate's wells before the next one's are made.
  @latest = :open(Plate(name, layout, criteria, source))
  @latest_kind = kind
}

// The plate has its own layout, criteria and source of bias, so later ones have no part in this.
fn Session.amend(edit self, positions: [Position]) -> Reply {
  @check_between_plates()
  var :ended(last) = replace(edit @latest, :no_plate) else fail Refusal.no_plate
  last.plate.exclude_all(positions)
  last.amendments += 1
  @conclude(last.plate, last.amendments)
}

// Reports a plate, and keeps it for AMEND. Later plates go by a reference's latest report.
fn Session.conclude(edit self, take plate: Plate, amendments: Size) -> Reply {
  proved require @latest is :no_plate
  proved require if @latest_kind is :reference { @could_take_as_reference(plate) }

  finished = report.assess(plate)
  if @latest_kind is :reference {
    @reference = reference_from(finished)
    @last_reference = proof_only(plate)
  }

  @latest = :ended(EndedPlate { plate, amendments })
  :report(finished, amendments)
}

// Amending the plate that it came from can't bring it back.
fn Session.discard_reference(edit self) {
  proved require @latest is not :open(_)

  @reference = none
  if @latest_kind is :reference { @latest_kind = :discarded_reference }
}

fn Session.chosen_source(self) -> BiasSource {
  match @bias_choice {
    :own => :own
    :left_in => :left_in
    :reference => :reference(@reference else fail Refusal.no_reference)
  }
}

// One that's rejected, or that measured no line, leaves no reference at all, since the client meant
// to stop using the last.
fn reference_from(finished: Report) -> Reference? {
  if finished.verdict is not :accepted or finished.bias.is_empty() { return none }
  Reference { name: finished.name, bias: finished.bias }
}

fn Session.check_between_plates(self) {
  if @has_open_plate() { fail Refusal.plate_open }
}
