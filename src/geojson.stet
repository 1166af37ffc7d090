// Writes the fields as a GeoJSON FeatureCollection (RFC 7946), with one feature on each line.
import json { Json }
import ./batch { Results }
import ./fields { Field }
import ./figures { Acres, Degrees, Tenths }
import ./outline { Outline }

data Feature { kind: Text, id: Text, properties: Properties, geometry: Polygon }
Feature is Json { kind as "type" }

data Polygon { kind: Text, coordinates: List<List<List<Degrees>>> }
Polygon is Json { kind as "type" }

data Properties {
  field: Text,
  farmer: Text,
  walk: Text,
  walked_at: Text,
  area_m2: Tenths,
  area_acres: Acres,
  corners: Int,
  is_rough: Bool,
  surveys: Int,
  change_since_previous_pct: Tenths?,
  overlaps: List<Text>,
}

Properties is Json { writes_null = true }

pub fn feature_collection(results: Results) -> Text {
  var neighbors = List.filled(results.fields.size, List<Text>())
  for overlap in results.overlaps {
    neighbors[overlap.first].push(results.fields[overlap.second].id())
    neighbors[overlap.second].push(results.fields[overlap.first].id())
  }

  var text = `{"type":"FeatureCollection","features":[`
  for at, field in results.fields {
    text.add(if at == 0 { "\n" } else { ",\n" })
    text.add(json.encode(feature(field, neighbors[at])))
  }

  text + "\n]}\n"
}

fn feature(field: Field, overlaps: [Text]) -> Feature {
  latest = field.latest()
  area = latest.outline.area()
  properties = Properties {
    field: field.id(),
    farmer: field.farmer,
    walk: latest.walk.name,
    walked_at: figures.timestamp(latest.started),
    area_m2: figures.tenths(area),
    area_acres: figures.acres(area),
    corners: latest.outline.corners.size,
    is_rough: latest.is_rough,
    surveys: field.surveys.size,
    change_since_previous_pct: field.previous()
      .map(previous => { figures.percent_change(previous.outline.area(), area) }),
    overlaps,
  }

  geometry = Polygon { kind: "Polygon", coordinates: [coordinates(latest.outline)] }
  Feature { kind: "Feature", id: field.id(), properties, geometry }
}

fn coordinates(shape: Outline) -> List<List<Degrees>> {
  // The ring is closed, and has the outline's own corners, with nothing rounded.
  claim result.size == shape.corners.size + 1 and result[result.size - 1] == result[0]
  claim every at, corner in shape.corners {
    result[at].size == 2
      and result[at][0].units == corner.longitude
      and result[at][1].units == corner.latitude
  }

  shape.closed_ring()
    .map(corner => [figures.degrees(corner.longitude), figures.degrees(corner.latitude)])
}
