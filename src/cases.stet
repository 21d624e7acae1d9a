// Findings as people read them: whether each is new, and which pen it points to.
import fields
import time { Date }
import ../share/hooves { Finding, Foot, Standing }
import ./access { Viewer }
import ./history { Examination, History }
import ./kinds
import ./records
import ./state { CowId, FarmId, Kind, KindId, PenId, State }

// `pen` is where she lived on the look-back date, if that's known.
pub data Case {
  cow_id: CowId,
  tag: Text,
  date: Date,
  kind_id: KindId,
  kind: Text,
  foot: Foot,
  standing: Standing,
  is_newly_lifted: Bool,  // Her previous examination didn't lift this foot.
  look_back_date: Date,
  pen_id: PenId?,
  pen: Text?,
}

pub Case is fields.Fields

// What a farm's ids stand for.
pub data Glossary { kinds: Map<KindId, Kind>, pens: Map<PenId, Text> }

pub spec fn Glossary.is_of(self, db: State, farm_id: FarmId) -> Bool {
  records.are_pen_names(@pens, db, farm_id)
    and (every id: KindId { @kinds.get(id) == kinds.current(db, id) })
}

pub fn glossary(db: State, viewer: Viewer) -> Glossary {
  claim result.is_of(db, viewer.farm_id)

  Glossary { kinds: Map.of(kinds.all(db), kind => kind), pens: viewer.pen_names(db) }
}

pub fn Glossary.cases(self, cow: History, examination: Examination) -> List<Case> {
  claim is_permutation(result, examination.findings.map(it => @case(cow, examination.date, it)))

  var cases = examination.findings.map(finding => @case(cow, examination.date, finding))
  cases.sort_by(case => (Int(case.standing), case.kind[..], Int(case.foot)))
  cases
}

pub fn Glossary.case(self, cow: History, date: Date, finding: Finding) -> Case {
  spec look_back = @kinds[finding.kind_id].look_back
  claim result.cow_id == cow.cow_id and result.tag == cow.tag and result.date == date
  claim result.kind_id == finding.kind_id and result.foot == finding.foot
  claim result.standing == cow.standing(date, finding)
  claim result.look_back_date.day_number() == date.day_number() - look_back
  claim result.pen_id == cow.pen_back_then(date, look_back)
  claim if result.pen_id is some(id) { result.pen == @pens.get(id) } else { result.pen is none }

  kind = @kinds[finding.kind_id]
  pen_id = cow.pen_back_then(date, kind.look_back)
  Case {
    cow_id: cow.cow_id,
    tag: cow.tag,
    date,
    kind_id: finding.kind_id,
    kind: kind.name,
    foot: finding.foot,
    standing: cow.standing(date, finding),
    is_newly_lifted: cow.is_newly_lifted(date, finding.foot),
    look_back_date: history.look_back_date(date, kind.look_back),
    pen_id,
    pen: pen_id.map(id => copy @pens[id]),
  }
}
