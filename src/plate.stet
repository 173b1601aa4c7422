// A plate whose readings are arriving.
import ./bias { BiasSource }
import ./layout { Layout, Role }
import ./position { Column, Position }
import ./quality { Criteria }
import ./refusal { Refusal }

// In this range, no square or ratio that the statistics take can overflow, or vanish to 0.
pub type Reading = F64 where it == 0.0 or 1e-30 <= it.abs() <= 1e30

// What the client has said that a well reads.
pub type Entry = unsent | no_reading | reads(Reading)

pub data Well { position: Position, role: Role, entry: Entry = :unsent, is_excluded: Bool = false }

pub type Plate {
  pub readonly name: Text,
  pub readonly layout: Layout,
  pub readonly criteria: Criteria,
  pub readonly bias_source: BiasSource,
  pub readonly wells: List<Well>,
}
  // Whatever is sent, a plate has the wells of its layout, each in its place and with its role.
  claim @wells.size == @layout.roles.size
  claim every index, well in @wells {
    well.position.row * @layout.columns + well.position.column == index
      and well.position.column < @layout.columns
      and well.role == @layout.roles[index]
  }

// A plate's terms are what had been agreed when it began.
pub spec fn Plate.has_same_name_and_terms(self, other: Plate) -> Bool {
  @name == other.name
    and @layout == other.layout
    and identical(@criteria, other.criteria)
    and identical(@bias_source, other.bias_source)
}

pub spec fn Plate.is_untouched(self) -> Bool {
  every well in @wells { well.entry is :unsent and not well.is_excluded }
}

pub fn Plate.new(name: Str, layout: Layout, criteria: Criteria, bias_source: BiasSource) -> Plate {
  // Nothing is carried over from another plate.
  claim result.name == name and result.layout == layout and identical(result.criteria, criteria)
  claim identical(result.bias_source, bias_source)
  claim result.is_untouched()

  wells = List.filled_by(layout.roles.size, index => Well {
    position: layout.position_at(index),
    role: layout.roles[index],
  })

  Plate { name, layout, criteria, bias_source, wells }
}

// A well is read once. If two readings disagree, only the client can say which is right.
pub fn Plate.record(edit self, position: Position, reading: Reading?) {
  // **A reading is never dropped or replaced.** It goes to its own well, or else it's refused.
  claim succeeds == (@layout.index_of(position) is some(at) and old @wells[at].entry is :unsent)
  claim every at, well in @wells {
    if succeeds and well.position == position {
      identical(well.reading(), reading)
        and well.entry is not :unsent
        and well.is_excluded == old @wells[at].is_excluded
    } else {
      identical(well, old @wells[at])
    }
  }

  claim @has_same_name_and_terms(old self)

  index = @layout.index_of(position) else fail Refusal.no_such_well
  if @wells[index].entry is not :unsent { fail Refusal.already_read }
  @wells[index].entry = if reading is some(value) { :reads(value) } else { :no_reading }
}

// Whether a run of wells that starts at `first` is on the plate, and none of them has been read.
pub spec fn Plate.awaits_readings(self, first: Position, count: Int) -> Bool {
  (count == 0 or (first.row < @layout.rows and first.column + count <= @layout.columns))
    and every well in @wells {
      if is_in_run(well.position, first, count) { well.entry is :unsent }
    }
}

spec fn is_in_run(position: Position, first: Position, count: Int) -> Bool {
  position.row == first.row and first.column <= position.column < first.column + count
}

// Each reading is in its own well, counting rightward from `first`, and no other well has changed.
pub spec fn Plate.is_after_reading(
  self,
  before: Plate,
  first: Position,
  readings: [Reading?],
) -> Bool {
  @wells.size == before.wells.size and every at, well in @wells {
    if is_in_run(well.position, first, readings.size) {
      identical(well.reading(), readings[well.position.column - first.column])
        and well.entry is not :unsent
        and well.is_excluded == before.wells[at].is_excluded
    } else {
      identical(well, before.wells[at])
    }
  }
}

// Records the readings of `first` and of the wells to its right.
pub fn Plate.record_from(edit self, first: Position, readings: [Reading?]) {
  claim succeeds == (old self).awaits_readings(first, readings.size)
  claim if succeeds { @is_after_reading(old self, first, readings) }
  claim @has_same_name_and_terms(old self)

  for offset, reading in readings {
    // The readings so far are each in their own well.
    invariant @is_after_reading(old self, first, readings[..offset])

    column = Column.of(first.column + offset) else fail Refusal.no_such_well
    @record(Position { row: first.row, column }, reading)
  }
}

// A well may be excluded before or after it's read.
pub fn Plate.exclude(edit self, position: Position) {
  claim succeeds == (@layout.index_of(position) is not none)
  claim every at, well in @wells {
    well.is_excluded == (old @wells[at].is_excluded or well.position == position)
      and identical(well.entry, old @wells[at].entry)
  }

  claim @has_same_name_and_terms(old self)

  index = @layout.index_of(position) else fail Refusal.no_such_well
  @wells[index].is_excluded = true
}

pub spec fn Plate.has_wells_at(self, positions: [Position]) -> Bool {
  every position in positions {
    position.row < @layout.rows and position.column < @layout.columns
  }
}

// The excluded wells are those that were before and those that are named. No reading has changed.
pub spec fn Plate.is_after_excluding(self, before: Plate, positions: [Position]) -> Bool {
  @wells.size == before.wells.size and every at, well in @wells {
    well.is_excluded == (before.wells[at].is_excluded or positions.has(well.position))
      and identical(well.entry, before.wells[at].entry)
  }
}

pub fn Plate.exclude_all(edit self, positions: [Position]) {
  claim succeeds == (old self).has_wells_at(positions)
  claim if succeeds { @is_after_excluding(old self, positions) }
  claim @has_same_name_and_terms(old self)

  for position in positions { @exclude(position) }
}

pub fn Well.reading(self) -> Reading? {
  if @entry is :reads(value) { value } else { none }
}

pub fn Well.is_left_out(self) -> Bool { @is_excluded or @role is :unused }

// A usable well, which was read and isn't left out.
pub data Measurement { position: Position, role: Role, value: F64 }

pub fn Well.measurement(self) -> Measurement? {
  if @is_left_out() { return none }
  Measurement { position: @position, role: @role, value: try @reading() }
}

// This is all that the statistics are given, so they can't tell that any other well exists.
pub fn Plate.measurements(self) -> List<Measurement> {
  claim result.all_distinct(each => each.position)
  claim every well in @wells {
    if well.measurement() is none {
      every each in result { each.position != well.position }
    }
  }

  @wells.filter_map(well => well.measurement())
}
