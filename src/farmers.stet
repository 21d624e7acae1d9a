// Who farms where. A trimmer adds someone by their email address, which invites them if they
// have no password yet.
import calls
import extra/text_order
import server/backend { After, Staff, Tx, User }
import server/members
import server/password_reset
import ./access { Viewer }
import ./account { UserName }
import ./account_mail
import ./roles
import ./state { database, FarmId, State, UserId }

pub data Farmer { key id: UserId, name: Text }

export query list(user: User, db: State, farm_id: FarmId) -> List<Farmer> {
  viewer = access.viewer(db, user, farm_id)
  var farmers = viewer.farmers(db).map(((id, name)) => Farmer { id, name })
  text_order.sort_by(edit farmers, farmer => farmer.name)
  farmers
}

pub type Arrival = added | invited

// Checking the mail settings needs a port, which a transaction can't use. So this returns `After`,
// and NewFarmer's `save` is the transaction.
export mutation add(
  _: Staff,
  farm_id: FarmId,
  name: UserName,
  email: Text,
) -> After<NewFarmer, Arrival> {
  After(NewFarmer { farm_id, name, email: email.trim(), can_mail: account_mail.can_send() })
}

data NewFarmer { farm_id: FarmId, name: UserName, email: Text, can_mail: Bool }

NewFarmer is backend.Change {
  fn save(self, staff: Staff, edit db: State, edit tx: Tx) -> Arrival {
    viewer = access.trimmer(db, User.of_staff(staff), @farm_id)
    if tx.members.by_name(@email) is some(member) {
      check_can_be_added(db, viewer, member)
      if not member.invited {
        db.farmers.put((@farm_id, member.id), tx.now)
        return :added
      }
    }

    if not @can_mail {
      fail calls.forbidden("This site can't send invitations yet.")
    }

    invitee = password_reset.invite(edit tx, @email, members.as_staff(staff), database)
    db.names.put(invitee.id, @name)
    db.farmers.put((@farm_id, invitee.id), tx.now)
    :invited
  }
}

fn check_can_be_added(db: State, viewer: Viewer, member: members.Member) {
  if roles.is_trimmer(member.role) {
    fail calls.invalid("That's a trimmer, who already sees every farm.", field: "email")
  }

  if member.disabled {
    fail calls.invalid("Their account is disabled. Enable it under People first.", field: "email")
  }

  if viewer.has_farmer(db, member.id) and not member.invited {
    fail calls.invalid("They're already on this farm.", field: "email")
  }
}

// They keep their account, and the moves that they recorded stay.
export mutation remove(
  user: User,
  edit db: State,
  edit tx: Tx,
  farm_id: FarmId,
  farmer_id: UserId,
) {
  viewer = access.trimmer(db, user, farm_id)
  if not viewer.has_farmer(db, farmer_id) { return }
  db.farmers.remove((farm_id, farmer_id))

  // Otherwise they could repeat a recent call, and be sent its reply again.
  tx.withhold_stored_responses(farmer_id)
}
