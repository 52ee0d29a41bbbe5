// What a person has typed to put the well on the map. It's kept as text, so that a mistake is still
// there to be fixed after a reload. placement.stet reads it.
import json { Json }

pub data Location {
  easting: Text = "",
  northing: Text = "",
  elevation: Text = "",
  correction: Text = "",
  tie_distance: Text = "",
  tie_depth: Text = "",
  tie_north: Text = "",
  tie_east: Text = "",
}

pub Location is Json

// Each part is used whole, or not at all.
pub table Part | title: Str {
  coordinates  | "wellhead's easting and northing"
  elevation    | "wellhead's elevation"
  correction   | "north correction"
  tie_in       | "tie-in"
}

pub table Field | within: Part | noun: Str {
  easting       | :coordinates | "easting"
  northing      | :coordinates | "northing"
  elevation     | :elevation   | "elevation"
  correction    | :correction  | "correction"
  tie_distance  | :tie_in      | "distance"
  tie_depth     | :tie_in      | "true depth"
  tie_north     | :tie_in      | "figure for north"
  tie_east      | :tie_in      | "figure for east"
}

pub fn Location.typed(self, field: Field) -> edit Text {
  match field {
    :easting => @easting
    :northing => @northing
    :elevation => @elevation
    :correction => @correction
    :tie_distance => @tie_distance
    :tie_depth => @tie_depth
    :tie_north => @tie_north
    :tie_east => @tie_east
  }
}

pub fn Location.is_blank(self) -> Bool { Part.all.all(which => @leaves_out(which)) }

pub fn Location.leaves_out(self, which: Part) -> Bool {
  Field.all.all(field => field.within != which or @typed(field).is_blank())
}
