// Everything that has a name. A script describes it, or `simulate` makes it up.
import ./naming { Names }
import ./plant { Plant }

// An author is a position among the technicians.
pub data District { plant: Plant, technicians: Names }

pub fn District.new() -> District { District { plant: Plant.new(), technicians: Names.new() } }
