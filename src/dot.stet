// A group on the map, which is a Feature in GeoJSON.
import json { Json }
import ./census { Entry }
import ./location { Hidden, Latitude, Longitude, Position }
import ./people { Reach }

pub data Label { id: Text, reach: Reach, wolves: Int, is_pack: Bool }

pub spec fn Label.describes(self, entry: Entry) -> Bool {
  @id == entry.id and @reach == entry.reach and @wolves == entry.wolves
}

pub data Geometry { kind: Text = "Point", coordinates: (Longitude, Latitude) }
pub Geometry is Json { kind as "type" }

pub data Dot { kind: Text = "Feature", geometry: Geometry, label: Label }

pub Dot is Json {
  kind as "type"
  label as "properties"
}

// `positions` are those of the entry's reports.
pub fn Dot.new(entry: Entry, is_pack: Bool, positions: [Hidden<Position>]) -> Dot {
  Position { latitude, longitude } = location.rough_middle(positions)
  Dot {
    geometry: Geometry { coordinates: (longitude, latitude) },
    label: Label { id: entry.id, reach: entry.reach, wolves: entry.wolves, is_pack },
  }
}
