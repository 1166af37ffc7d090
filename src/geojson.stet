// Writes the fields as a GeoJSON FeatureCollection (RFC 7946), with one feature on each line.
import json { Json }
import ./batch { Results }
import ./changes { Change }
import ./earth { Decimals, Position, all_decimals }
import ./fields { Field }
import ./figures { Acres, Degrees, Tenths }
import ./outline { Outline }
import ./overlaps { Overlap }

data Feature { kind: Text, id: Text, properties: Properties, geometry: Polygon }
Feature is Json { kind as "type" }

data Polygon { kind: Text, coordinates: List<List<List<Coordinate>>> }
Polygon is Json { kind as "type" }

// It's written with exactly this many decimals. Those that are cut off are all zeros.
data Coordinate { degrees: Degrees, decimals: Decimals }

Coordinate is StandIn {
  fn stand_in(self) -> json.Number {
    text = @degrees.text()
    json.Number.of(text[..text.size - (all_decimals - @decimals)]) else panic("it's a number")
  }

  fn from_stand_in(take _: json.Number) -> Coordinate? { none }  // Nothing reads these back.
}

data Properties {
  field: Text,
  farmer: Text,
  walk: Text,
  walked_at: Text,
  area_m2: Tenths,
  area_acres: Acres,
  corners: Int,
  is_rough: Bool,
  surveys: Int,
  change_since_previous_pct: Tenths?,
  overlaps: List<Text>,
  disputes: List<Text>,
  change: Text?,
}

Properties is Json { writes_null = true }

pub fn feature_collection(results: Results) -> Text {
  var text = `{"type":"FeatureCollection","features":[`
  for at, each_feature in features(results) {
    text.add(if at == 0 { "\n" } else { ",\n" })
    text.add(json.encode(each_feature))
  }

  text + "\n]}\n"
}

fn features(results: Results) -> List<Feature> {
  claim result.size == results.fields.size
  claim every at, field in results.fields { shows(result[at], field) }
  claim every at in 0..results.fields.size {
    if results.has_changed(at) {
      result[at].properties.change is some(kind) and kind != "same"
    }
  }

  // Each of two fields that overlap names the other.
  claim every second in 0..results.fields.size {
    every first in 0..second {
      if batch.overlap(results.fields[first], results.fields[second]) {
        result[first].properties.overlaps.has(results.fields[second].id())
          and result[second].properties.overlaps.has(results.fields[first].id())
      }
    }
  }

  neighbors = neighbors_of(results.fields, results.overlaps)
  disputes = results.overlaps.filter(overlap => results.kind_of(overlap) is :dispute)
  rivals = neighbors_of(results.fields, disputes)
  List.filled_by(results.fields.size, at => {
    feature(results.fields[at], neighbors[at], rivals[at], results.histories[at].last())
  })
}

// The feature is the field's, and its only ring and its area are those of the last survey's
// outline.
spec fn shows(written: Feature, field: Field) -> Bool {
  written.id == field.id()
    and written.properties.farmer == field.farmer
    and written.geometry.coordinates.size == 1
    and is_ring_of(written.geometry.coordinates[0], field.surveys[field.surveys.size - 1].outline)
    and has_area_of(written.properties, field.surveys[field.surveys.size - 1].outline.corners)
}

spec fn has_area_of(written: Properties, corners: [Position]) -> Bool {
  written.area_m2 == figures.tenths(earth.area(corners))
    and written.area_acres == figures.acres(earth.area(corners))
}

// The ring is closed, and has the outline's own corners and decimals, with nothing more rounded.
spec fn is_ring_of(ring: [List<Coordinate>], shape: Outline) -> Bool {
  ring.size == shape.corners.size + 1
    and ring[ring.size - 1] == ring[0]
    and every at, corner in shape.corners {
      ring[at].size == 2
        and ring[at][0].is_exactly(corner.longitude, shape.decimals)
        and ring[at][1].is_exactly(corner.latitude, shape.decimals)
    }
}

spec fn Coordinate.is_exactly(self, units: Int, decimals: Int) -> Bool {
  @degrees.units == units and @decimals == decimals and earth.fits(units, decimals)
}

// Returns, for each field, the ids of those that it has one of these overlaps with.
fn neighbors_of(all_fields: [Field], overlaps: [Overlap]) -> List<List<Text>> {
  claim result.size == all_fields.size
  claim every overlap in overlaps { name_each_other(result, all_fields, overlap) }

  var neighbors = List.filled(all_fields.size, List<Text>())
  for overlap in overlaps {
    neighbors[overlap.first].push(all_fields[overlap.second].id())
    neighbors[overlap.second].push(all_fields[overlap.first].id())
  }

  neighbors
}

spec fn name_each_other(neighbors: [List<Text>], all_fields: [Field], overlap: Overlap) -> Bool {
  neighbors[overlap.first].has(all_fields[overlap.second].id())
    and neighbors[overlap.second].has(all_fields[overlap.first].id())
}

fn feature(field: Field, overlaps: [Text], disputes: [Text], change: Change?) -> Feature {
  claim shows(result, field) and result.properties.overlaps == overlaps

  latest = field.latest()
  area = latest.outline.area()
  properties = Properties {
    field: field.id(),
    farmer: field.farmer,
    walk: latest.walk.name,
    walked_at: latest.walk.walked_at,
    area_m2: figures.tenths(area),
    area_acres: figures.acres(area),
    corners: latest.outline.corners.size,
    is_rough: latest.is_rough,
    surveys: field.surveys.size,
    change_since_previous_pct: field.previous()
      .map(previous => { figures.percent_change(previous.outline.area(), area) }),
    overlaps,
    disputes,
    change: change.map(newest => "{newest.kind.name}"),
  }

  geometry = Polygon { kind: "Polygon", coordinates: [coordinates(latest.outline)] }
  Feature { kind: "Feature", id: field.id(), properties, geometry }
}

fn coordinates(shape: Outline) -> List<List<Coordinate>> {
  claim is_ring_of(result, shape)

  shape.closed_ring().map(corner => {
    [coordinate(corner.longitude, shape.decimals), coordinate(corner.latitude, shape.decimals)]
  })
}

// `units` is a Position's latitude or longitude, which has been rounded to these decimals.
fn coordinate(units: Int, decimals: Decimals) -> Coordinate {
  Coordinate { degrees: figures.degrees(units), decimals }
}
