// The ways to find rows other than by their keys.
part of state

pub data FarmerIndexes { user: store.Index<UserId> }

pub FarmerIndexes is store.Indexes<(FarmId, UserId), Moment> {
  fn add_keys(edit self, key: (FarmId, UserId), _added: Moment) { @user.add(key.1) }
}

pub data CowIndexes {
  tag: store.Index<(FarmId, Text)>,
  tag_in_herd: store.Index<(FarmId, Text)>,
  in_herd: store.Index<FarmId>,
}

pub CowIndexes is store.Indexes<(FarmId, CowId), Cow> {
  fn add_keys(edit self, key: (FarmId, CowId), cow: Cow) {
    @tag.add((key.0, cow.tag))
    if cow.left_on is none {
      @tag_in_herd.add_unique((key.0, cow.tag))
      @in_herd.add(key.0)
    }
  }
}

pub data MoveIndexes { pen: store.Index<(FarmId, PenId)> }

pub MoveIndexes is store.Indexes<MoveKey, Private<Move>> {
  fn add_keys(edit self, key: MoveKey, move: Private<Move>) {
    @pen.add((key.0, move.read_for_index(@pen).pen_id))
  }
}

pub data VisitIndexes { date: store.Index<(FarmId, Date)> }

pub VisitIndexes is store.Indexes<(FarmId, VisitId), Visit> {
  fn add_keys(edit self, key: (FarmId, VisitId), visit: Visit) {
    @date.add_unique((key.0, visit.date))
  }
}

pub data ExaminationIndexes { visit: store.Index<(FarmId, VisitId)> }

pub ExaminationIndexes is store.Indexes<ExaminationKey, Private<Examination>> {
  fn add_keys(edit self, key: ExaminationKey, _row: Private<Examination>) {
    @visit.add((key.0, key.2))
  }
}

pub data PenChangeIndexes { date: store.Index<(FarmId, PenId, Date)> }

pub PenChangeIndexes is store.Indexes<ChangeKey, PenChange> {
  fn add_keys(edit self, key: ChangeKey, change: PenChange) {
    @date.add_unique((key.0, key.1, change.date))
  }
}
