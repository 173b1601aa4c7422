// A plate whose readings are arriving.
import ./layout { Layout, Role }
import ./position { Position }
import ./quality { Criteria }
import ./refusal { Refusal }

// In this range, no square or ratio that the statistics take can overflow, or vanish to 0.
pub type Reading = F64 where it == 0.0 or 1e-30 <= it.abs() <= 1e30

// What the client has said that a well reads.
pub type Entry = unsent | no_reading | reads(Reading)

pub data Well { position: Position, role: Role, entry: Entry = :unsent, is_excluded: Bool = false }

pub type Plate {
  pub readonly name: Text,
  pub readonly layout: Layout,
  pub readonly criteria: Criteria,
  pub readonly wells: List<Well>,
}
  // Whatever is sent, a plate has the wells of its layout, each in its place and with its role.
  claim @wells.size == @layout.roles.size
  claim every index, well in @wells {
    well.position.row * @layout.columns + well.position.column == index
      and well.position.column < @layout.columns
      and well.role == @layout.roles[index]
  }

pub spec fn Plate.has_same_terms(self, other: Plate) -> Bool {
  @name == other.name and @layout == other.layout and identical(@criteria, other.criteria)
}

pub fn Plate.new(name: Str, layout: Layout, criteria: Criteria) -> Plate {
  // Nothing is carried over from another plate.
  claim result.name == name and result.layout == layout and identical(result.criteria, criteria)
  claim every well in result.wells { well.entry is :unsent and not well.is_excluded }

  wells = List.filled_by(layout.roles.size, index => Well {
    position: layout.position_at(index),
    role: layout.roles[index],
  })

  Plate { name, layout, criteria, wells }
}

// A well is read once. If two readings disagree, only the client can say which is right.
pub fn Plate.record(edit self, position: Position, reading: Reading?) {
  // **A reading is never dropped or replaced.** It goes to its own well, or else it's refused.
  claim succeeds == (@layout.index_of(position) is some(at) and old @wells[at].entry is :unsent)
  claim every at, well in @wells {
    if succeeds and well.position == position {
      identical(well.reading(), reading)
        and well.entry is not :unsent
        and well.is_excluded == old @wells[at].is_excluded
    } else {
      identical(well, old @wells[at])
    }
  }

  claim @has_same_terms(old self)

  index = @layout.index_of(position) else fail Refusal.no_such_well
  if @wells[index].entry is not :unsent { fail Refusal.already_read }
  @wells[index].entry = if reading is some(value) { :reads(value) } else { :no_reading }
}

// A well may be excluded before or after it's read.
pub fn Plate.exclude(edit self, position: Position) {
  claim succeeds == (@layout.index_of(position) is not none)
  claim every at, well in @wells {
    well.is_excluded == (old @wells[at].is_excluded or well.position == position)
      and identical(well.entry, old @wells[at].entry)
  }

  claim @has_same_terms(old self)

  index = @layout.index_of(position) else fail Refusal.no_such_well
  @wells[index].is_excluded = true
}

pub fn Well.reading(self) -> Reading? {
  if @entry is :reads(value) { value } else { none }
}

pub fn Well.is_left_out(self) -> Bool { @is_excluded or @role is :unused }

// A usable well, which was read and isn't left out.
pub data Measurement { position: Position, role: Role, value: F64 }

pub fn Well.measurement(self) -> Measurement? {
  if @is_left_out() { return none }
  Measurement { position: @position, role: @role, value: try @reading() }
}

// This is all that the statistics are given, so they can't tell that any other well exists.
pub fn Plate.measurements(self) -> List<Measurement> {
  @wells.filter_map(well => well.measurement())
}
