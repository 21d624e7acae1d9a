// Recording what the trimmer finds. A sound cow is recorded too, with no findings.
import calls { Edit, Seen }
import server/backend { Tx, User }
import server/private_rows { Private }
import ../share/hooves { Finding, Foot }
import ../share/tags { Tag }
import ./access { Viewer }
import ./cows
import ./kinds
import ./state { CowId, Examination, FarmId, KindId, Note, State, VisitId }

pub type Findings = state.Findings

pub data ExamDetails {
  tag: Tag,
  findings: Findings = [],
  note: Note = "",
  not_lifted: List<Foot> = [],
}

// A form may be older than the list of kinds, so it sends the ones that it took to be `in_use`.
export mutation record(
  user: User,
  edit db: State,
  edit tx: Tx,
  farm_id: FarmId,
  visit_id: VisitId,
  details: ExamDetails,
  in_use: List<KindId>? = none,
) {
  viewer = access.trimmer(db, user, farm_id)
  date = viewer.visit(db, visit_id).date
  cow_id = cows.find_or_add(edit db, edit tx, viewer, details.tag, date)
  last_time = viewer.history(db, cow_id).examination_before(date)
  offered = offered_kinds(db, in_use, details.findings + (last_time?.findings else []))
  examination = Examination {
    findings: details.findings,
    note: details.note,
    recorded_at: tx.now,
    offered,
    not_lifted: checked_not_lifted(details),
  }

  add(edit db, viewer, visit_id, cow_id, examination)
}

fn checked_not_lifted(details: ExamDetails) -> List<Foot> {
  claim succeeds
    == ((any foot in Foot.all { not details.not_lifted.has(foot) })
      and (every finding in details.findings { not details.not_lifted.has(finding.foot) }))
  claim if succeeds { result == hooves.in_order(details.not_lifted) }

  feet = hooves.in_order(details.not_lifted)
  if Foot.all.all(foot => feet.has(foot)) {
    fail calls.invalid("Lift at least one foot.", field: "not_lifted")
  }

  if details.findings.first_where(it => feet.has(it.foot)) is some(finding) {
    fail calls.invalid(
      "Her {finding.foot.label.lower_ascii()} has a problem marked, so it can't be “Not lifted”.",
      field: "not_lifted",
    )
  }

  feet
}

fn offered_kinds(db: State, in_use: List<KindId>?, hers: [Finding]) -> List<KindId> {
  kinds.all(db)
    .filter(((id, kind)) => hooves.is_offered(id, in_use?.has(id) else (not kind.is_retired), hers))
    .map(((id, _)) => copy id)
}

// A different tag hands the examination to that cow. What it was first offered stays as it was.
export mutation correct(
  user: User,
  edit db: State,
  edit tx: Tx,
  farm_id: FarmId,
  visit_id: VisitId,
  cow_id: CowId,
  change: Edit<ExamDetails>,
) -> ExamDetails {
  viewer = access.trimmer(db, user, farm_id)
  was = saved_details(db, viewer, visit_id, cow_id)
  details = change.over(was)
  right_cow_id = if tags.tidy(details.tag) == was.tag {
    copy cow_id
  } else {
    cows.find_or_add(edit db, edit tx, viewer, details.tag, viewer.visit(db, visit_id).date)
  }

  saved = viewer.examination(db, cow_id, visit_id)
  corrected = Examination {
    ..saved,
    findings: details.findings,
    note: details.note,
    not_lifted: checked_not_lifted(details),
  }

  db.examinations.remove((farm_id, cow_id, visit_id))
  add(edit db, viewer, visit_id, right_cow_id, corrected)
  cows.forget_if_unrecorded(edit db, viewer, cow_id)
  saved_details(db, viewer, visit_id, right_cow_id)
}

export mutation delete(
  user: User,
  edit db: State,
  farm_id: FarmId,
  visit_id: VisitId,
  cow_id: CowId,
  seen: Seen<ExamDetails>,
) {
  viewer = access.trimmer(db, user, farm_id)
  if not viewer.has_examination(db, cow_id, visit_id) { return }
  seen.check_unchanged(saved_details(db, viewer, visit_id, cow_id))
  db.examinations.remove((farm_id, cow_id, visit_id))
  cows.forget_if_unrecorded(edit db, viewer, cow_id)
}

fn add(edit db: State, viewer: Viewer, visit_id: VisitId, cow_id: CowId, examination: Examination) {
  claim if succeeds
      and (old db).is_consistent()
      and (old db).could_be_examined(viewer.farm_id, cow_id, visit_id) {
    db.is_consistent()
  }

  if viewer.has_examination(db, cow_id, visit_id) {
    fail calls.invalid("She's already recorded at this visit. Correct that instead.", field: "tag")
  }

  for finding in examination.findings { _ = kinds.find(db, finding.kind_id) }
  db.examinations.insert((viewer.farm_id, cow_id, visit_id), Private(viewer.farm_id, examination))
}

pub fn saved_details(db: State, viewer: Viewer, visit_id: VisitId, cow_id: CowId) -> ExamDetails {
  Examination { findings, note, not_lifted, .. } = viewer.examination(db, cow_id, visit_id)
  ExamDetails { tag: viewer.cow(db, cow_id).tag, findings, note, not_lifted }
}
