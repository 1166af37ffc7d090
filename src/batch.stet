// Takes all of the walks to the results that are reported.
import ./changes { Change }
import ./depth { Ground }
import ./fields { Field }
import ./overlaps { Overlap }
import ./survey { Rejection, Rules, Survey }
import ./tracks { Walk, WalkId }

// The overlaps refer to `fields` by index, and there's a history for each field. A rejected walk is
// in `redone` if a later one has made up for it, and otherwise in `to_walk_again`.
pub type Results {
  pub readonly fields: List<Field>,
  pub readonly overlaps: List<Overlap>,
  pub readonly histories: List<List<Change>>,
  pub readonly to_walk_again: List<Rejection>,
  pub readonly redone: List<Rejection>,
  pub readonly max_drift: F64,
}
  // The overlaps are those of the outlines that are exported, all of them and no others.
  claim every found in @overlaps {
    found.first < found.second < @fields.size
      and overlap(@fields[found.first], @fields[found.second])
      and identical(found.ground, shared_ground(@fields[found.first], @fields[found.second]))
  }
  claim every second in 0..@fields.size {
    every first in 0..second {
      if overlap(@fields[first], @fields[second]) {
        any found in @overlaps { found.first == first and found.second == second }
      }
    }
  }

  claim @histories.size == @fields.size
  claim every at, field in @fields {
    changes.is_history(@histories[at], field.surveys, @max_drift)
  }

pub spec fn overlap(a: Field, b: Field) -> Bool {
  overlaps.overlap(a.surveys[a.surveys.size - 1].outline, b.surveys[b.surveys.size - 1].outline)
}

spec fn shared_ground(a: Field, b: Field) -> Ground {
  overlaps.shared_ground(
    a.surveys[a.surveys.size - 1].outline,
    b.surveys[b.surveys.size - 1].outline,
  )
}

// The exported outlines of these two fields overlap, and more deeply than drift may.
pub spec fn Results.overlap_deeply(self, first: Int, second: Int) -> Bool {
  overlap(@fields[first], @fields[second])
    and shared_ground(@fields[first], @fields[second]).is_deeper_than(@max_drift)
}

// The field's newest survey gained or lost ground since its baseline, more deeply than drift may.
pub spec fn Results.has_changed(self, at: Int) -> Bool {
  surveys = @fields[at].surveys
  @histories[at].last() is some(change)
    and changes.differs(surveys[change.baseline], surveys[surveys.size - 1], @max_drift)
}

pub fn Results.kind_of(self, found: Overlap) -> overlaps.Kind {
  found.kind(@fields[found.first].latest(), @fields[found.second].latest(), @max_drift)
}

pub fn process(walks: [Walk], rules: Rules) -> Results {
  proved require tracks.is_oldest_first(walks)

  // No walk disappears, or is counted twice.
  claim result.fields.sum(field => field.surveys.size)
      + result.to_walk_again.size
      + result.redone.size
    == walks.size
  claim every id: WalkId {
    fields.times_surveyed(result.fields, id)
        + times_rejected(result.to_walk_again, id)
        + times_rejected(result.redone, id)
      == walks.count(walk => walk.id == id)
  }

  // The limit and the decimals that the outlines keep to are the user's, in older surveys too.
  claim every field in result.fields {
    every held in field.surveys { keeps_to(held, rules) }
  }

  claim identical(result.max_drift, rules.max_drift)

  var surveys = List<Survey>(), rejections = List<Rejection>()
  for at, walk in walks {
    invariant surveys.size + rejections.size == at
    invariant every found in surveys { at > 0 and found.started <= walks[at - 1].started }
    invariant every found in surveys { keeps_to(found, rules) }
    invariant every id: WalkId {
      surveys.count(found => found.walk == id) + times_rejected(rejections, id)
        == walks[..at].count(earlier => earlier.id == id)
    }

    match survey.survey_walk(walk, rules) {
      :surveyed(found) => surveys.push(found)
      :rejected(rejection) => rejections.push(rejection)
    }
  }

  gathered = fields.gather(surveys)
  found = overlaps.find_overlaps(gathered.map(field => field.latest().outline))
  histories = gathered.map(field => changes.history(field.surveys, rules.max_drift))
  var to_walk_again = List<Rejection>(), redone = List<Rejection>()
  for at, rejection in rejections {
    invariant to_walk_again.size + redone.size == at
    invariant every id: WalkId {
      times_rejected(to_walk_again, id) + times_rejected(redone, id)
        == times_rejected(rejections[..at], id)
    }

    if fields.is_redone(rejection, gathered) {
      redone.push(rejection)
    } else {
      to_walk_again.push(rejection)
    }
  }

  Results {
    fields: gathered,
    overlaps: found,
    histories,
    to_walk_again,
    redone,
    max_drift: rules.max_drift,
  }
}

spec fn keeps_to(held: Survey, rules: Rules) -> Bool {
  held.outline.corners.size <= rules.max_corners and held.outline.decimals == rules.decimals
}

pub spec fn times_rejected(rejections: [Rejection], id: WalkId) -> Int {
  rejections.count(rejection => rejection.walk == id)
}
