// What one connection has agreed, and what each command does to that.
import ./bias { BiasSource, Reference }
import ./layout { Layout }
import ./plate { Plate }
import ./position { Position }
import ./protocol { BiasChoice, Command }
import ./quality { Criteria }
import ./refusal { Refusal }
import ./report { Report }
import ./scoring

part session_references

// The plate that began last. Once it has ended, it's kept for AMEND until the next one begins.
type LatestPlate = no_plate | open(Plate) | ended(EndedPlate)

// A plate that has been reported, and how many times it has been amended since.
data EndedPlate { plate: Plate, amendments: Size }

// A REFERENCE is discarded if the layout's size or the controls' test changes after it.
type PlateKind = ordinary | reference | discarded_reference

// It can't be copied, so a command can't be undone, or lost on a copy.
pub unique type Session {
  layout: Layout? = none,
  criteria: Criteria? = none,
  bias_choice: BiasChoice = :own,
  latest: LatestPlate = :no_plate,
  latest_kind: PlateKind = :ordinary,
  reference: Reference? = none,
  reference_origin: ProofOnly<Plate?> = proof_only(none),  // the plate that `reference` came from
}
  // **A plate is judged by the layout and the test that were agreed when it began.**
  claim if @latest is :open(open) {
    @layout == open.layout and @criteria is some(agreed) and identical(agreed, open.criteria)
  }

  // **A plate never begins with a reference that stands rejected or replaced,** or that was read
  // at another size or under another test.
  claim if @latest is :open(open) and open.bias_source is :reference(used) {
    @reference is some(kept) and identical(used, kept)
  }

  claim if @reference is some(kept) {
    @reference_origin is some(origin)
      and is_made_from(kept, origin)
      and @could_take_as_reference(origin)
  }

  // **A reference that's kept has found the bias of some row or column.**
  claim if @reference is some(kept) { kept.bias.rows.size + kept.bias.columns.size > 0 }

  // A reference is scored by its own polish, whichever choice is in force.
  claim if @latest is :open(open) and @latest_kind is :reference { open.bias_source is :own }

  // **No later plate loses a bias that was found with a well that's been amended out.**
  claim if @latest is :ended(last) and @latest_kind is :reference {
    identical(@reference_origin, some(last.plate)) and @could_take_as_reference(last.plate)
  }

pub type Reply =
  | nothing
  | layout_set(Layout)
  | criteria_set
  | bias_set
  | report(Report, amendments: Size)

pub fn Session.new() -> Session {
  claim result.layout is none and result.criteria is none and result.latest is :no_plate
  claim result.bias_choice is :own and result.reference is none

  Session {}
}

// Which commands are valid, as README.md describes them.
spec fn Session.allows(self, command: Command) -> Bool {
  match command {
    :blank => true
    :set_layout(_) | :set_criteria(_) | :set_bias(_) => @latest is not :open(_)
    :begin_plate(_) => @latest is not :open(_)
      and @layout is not none
      and @criteria is not none
      and (@bias_choice is not :reference or @reference is not none)
    :begin_reference(_) => @latest is not :open(_) and @layout is not none and @criteria is not none
    :record(first, readings) =>
      @latest is :open(open) and open.awaits_readings(first, readings.size)
    :exclude(positions) => @latest is :open(open) and open.has_wells_at(positions)
    :end_plate => @latest is :open(_)
    :amend(positions) => @latest is :ended(last) and last.plate.has_wells_at(positions)
  }
}

pub fn Session.apply(edit self, command: Command) -> Reply {
  // Every valid command is taken, and every other one is refused.
  claim succeeds == (old self).allows(command)

  // LAYOUT, CRITERIA and BIAS put in force what was sent, and say so. Nothing else changes the
  // terms.
  claim if succeeds and command is :set_layout(sent) {
    @layout == sent and result is :layout_set(shown) and shown == sent
  } else {
    @layout == old @layout and not (succeeds and result is :layout_set(_))
  }

  claim if succeeds and command is :set_criteria(sent) {
    @criteria is some(agreed) and identical(agreed, sent) and result is :criteria_set
  } else {
    identical(@criteria, old @criteria) and not (succeeds and result is :criteria_set)
  }

  claim if succeeds and command is :set_bias(sent) {
    @bias_choice == sent and result is :bias_set
  } else {
    @bias_choice == old @bias_choice and not (succeeds and result is :bias_set)
  }

  // Only PLATE and REFERENCE open a plate, which has the name that was sent and no earlier plate's
  // wells.
  claim if succeeds and command is :begin_plate(name) | :begin_reference(name) {
    @latest is :open(open) and open.name == name and open.is_untouched()
  } else {
    old @latest is :open(_) or @latest is not :open(_)
  }

  // An open plate stays open, with the same name and terms, until END.
  claim if old @latest is :open(before) and command is not :end_plate {
    @latest is :open(after)
      and after.has_same_name_and_terms(before)
      and @latest_kind == old @latest_kind
  }

  // END and AMEND report the plate that they keep, and nothing else gives a report.
  claim (succeeds and result is :report(_, _)) == (succeeds and command is :end_plate | :amend(_))
  claim if succeeds and result is :report(sent, amendments) {
    @latest is :ended(last)
      and identical(sent, report.assess(last.plate))
      and amendments == last.amendments
  }

  // END keeps the open plate as it was. **AMEND does to it just what EXCLUDE would have,** and is
  // counted. Nothing else changes it, until the next plate begins.
  claim if succeeds {
    match command {
      :end_plate => old @latest is :open(before)
        and @latest is :ended(after)
        and identical(after.plate, before)
        and after.amendments == 0
      :amend(positions) => old @latest is :ended(before)
        and @latest is :ended(after)
        and after.plate.has_same_name_and_terms(before.plate)
        and after.plate.is_after_excluding(before.plate, positions)
        and after.amendments == before.amendments + 1
      :begin_plate(_) | :begin_reference(_) | :record(_, _) | :exclude(_) => @latest is :open(_)
      else => identical(@latest, old @latest)
    }
  }

  // **A reading is never dropped or replaced, and nor is an exclusion.** READ and EXCLUDE change
  // just the wells that they name, and no other command changes any, even if it's refused.
  claim if old @latest is :open(before) and @latest is :open(after) {
    match command {
      :record(first, readings) => fails or after.is_after_reading(before, first, readings)
      :exclude(positions) => fails or after.is_after_excluding(before, positions)
      else => identical(after.wells, before.wells)
    }
  }

  // References come and go just as session_references.stet says. A refused line changes none.
  claim if succeeds {
    @has_right_kind_after(old self, command) and @has_right_reference_after(old self, command)
  } else {
    @latest_kind == old @latest_kind and @has_same_reference(old self)
  }

  match command {
    :blank => {}
    :set_layout(layout) => {
      @check_between_plates()
      if @layout is some(last) and not last.has_same_size(layout) { @discard_reference() }
      @layout = layout
      return :layout_set(layout)
    }
    :set_criteria(criteria) => {
      @check_between_plates()
      if @criteria is some(last) and not last.has_same_test(criteria) { @discard_reference() }
      @criteria = criteria
      return :criteria_set
    }
    :set_bias(choice) => {
      @check_between_plates()
      @bias_choice = choice
      return :bias_set
    }
    :begin_plate(name) => @begin(name, :ordinary)
    :begin_reference(name) => @begin(name, :reference)
    :record(first, readings) => {
      :open(plate) = edit @latest else fail Refusal.no_plate
      plate.record_from(first, readings)
    }
    :exclude(positions) => {
      :open(plate) = edit @latest else fail Refusal.no_plate
      plate.exclude_all(positions)
    }
    :end_plate => {
      :open(plate) = replace(edit @latest, :no_plate) else fail Refusal.no_plate
      return @conclude(plate, amendments: 0)
    }
    :amend(positions) => return @amend(positions)
  }

  :nothing
}

pub fn Session.has_open_plate(self) -> Bool { @latest is :open(_) }

fn Session.begin(edit self, name: Str, kind: PlateKind) {
  @check_between_plates()
  layout = @layout else fail Refusal.no_layout
  criteria = @criteria else fail Refusal.no_criteria
  source: BiasSource = if kind is :ordinary { @chosen_source() } else { :own }
  @latest = :no_plate  // This frees the last plate's wells before the next one's are made.
  @latest = :open(Plate(name, layout, criteria, source))
  @latest_kind = kind
}

// The plate has its own layout, criteria and source of bias, so later ones have no part in this.
fn Session.amend(edit self, positions: [Position]) -> Reply {
  @check_between_plates()
  var :ended(last) = replace(edit @latest, :no_plate) else fail Refusal.no_plate
  last.plate.exclude_all(positions)
  last.amendments += 1
  @conclude(last.plate, last.amendments)
}

// Reports a plate, and keeps it for AMEND. Later plates go by a reference's latest report.
fn Session.conclude(edit self, take plate: Plate, amendments: Size) -> Reply {
  proved require @latest is :no_plate
  proved require if @latest_kind is :reference { @could_take_as_reference(plate) }

  finished = report.assess(plate)
  if @latest_kind is :reference {
    @reference = reference_from(finished)
    @reference_origin = proof_only(plate)
  }

  @latest = :ended(EndedPlate { plate, amendments })
  :report(finished, amendments)
}

fn Session.check_between_plates(self) {
  if @has_open_plate() { fail Refusal.plate_open }
}
