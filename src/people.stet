// Who is in the club. A secretary invites and removes people, and can make another secretary or
// demote one. Nobody can change their own role, so a secretary is always left.
//
// Nothing here sets a password or an address, since whoever can do that can sign in as anyone, and
// read their ballots. People choose their own passwords, by a link that's mailed to them.
import calls
import fields
import server/backend { After, Staff, Tx, User }
import server/members
import server/password_reset
import ./access
import ./account { UserName }
import ./account_mail
import ./history
import ./roles { Role }
import ./state { database, MembershipChange, State }

// If the role went to whoever came first, a stranger could take over a new server. If no secretary
// can sign in, a new ADMIN_EMAIL adds another, who can then remove the old ones.
pub fn add_first_secretary() {
  members.add_admin_from_env_with(
    "ADMIN_EMAIL",
    "ADMIN_PASSWORD",
    database,
    Role.secretary.rank,
    (draft, secretary) => draft.state.add_member(secretary.id, "Secretary", draft.tx.now),
  )
}

pub type Standing = active | invited | removed

// Only a secretary is sent `email`.
pub data Person {
  key id: Text,
  name: UserName,
  email: Text?,
  role: Role,
  standing: Standing,
  may_change: Bool,
}

pub Person is fields.Fields

// Every member sees everyone who has ever had a vote, so a secretary can't add voters unnoticed.
export query list(user: User) -> List<Person> {
  is_secretary = access.is_secretary(user)
  database.members().list().items.map(member => Person {
    id: member.id,
    name: account.name_of(database.state(), member.id),
    email: if is_secretary { member.name } else { none },
    role: roles.with_rank(member.role),
    standing: if member.disabled { :removed } else if member.invited { :invited } else { :active },
    may_change: is_secretary and member.id != user.id,
  })
}

// Adds a member, and mails them a link. Until they've used it, inviting them again sends a new one.
// Checking the mail settings needs a port, which a transaction can't use. So this returns `After`,
// and Invitation's `save` is the transaction.
export mutation invite(_: Staff, name: UserName, email: Text) -> After<Invitation, ()> {
  account_mail.check_can_send()
  After(Invitation { name, email })
}

data Invitation { name: UserName, email: Text }

Invitation is backend.Change {
  fn save(self, secretary: Staff, edit db: State, edit tx: Tx) {
    member = password_reset.invite(edit tx, @email, members.as_staff(secretary), database)

    // The library has matched the address, however it's spelled. A refusal undoes what it did, so
    // no mail goes, and the earlier link still works.
    if db.names.get(member.id) is some(invitee) {
      if invitee != @name {
        fail calls.invalid(
          "{invitee} already has an invitation at that address. Each member needs their own address. To correct a name, withdraw the invitation and make a new one.",
          field: "email",
        )
      }
    } else {
      db.add_member(member.id, @name, tx.now)
      add_to_history(edit db, tx, member.id, :invited)
    }

    tx.log_after_commit("secretary {tx.user_id} invited {member.id}")
  }
}

// Removes someone who hasn't accepted, which ends their link and frees their address.
export mutation withdraw(secretary: Staff, edit db: State, edit tx: Tx, id: Text) {
  members.withdraw_invitation(edit tx, id, members.as_staff(secretary), database)
  add_to_history(edit db, tx, id, :withdrawn)
  db.names.remove(id)
  db.invited_at.remove(id)
  tx.log_after_commit("secretary {tx.user_id} withdrew the invitation of {id}")
}

export mutation set_role(secretary: Staff, edit _db: State, edit tx: Tx, id: Text, role: Role) {
  members.set_role(edit tx, id, role.rank, members.as_staff(secretary), database)
  tx.log_after_commit("secretary {tx.user_id} set the role of {id}")
}

// For someone who has left. They're signed out and can't sign in, and their ballots stay.
// Whoever is let back in returns as an ordinary member.
export mutation set_disabled(
  secretary: Staff,
  edit db: State,
  edit tx: Tx,
  id: Text,
  is_disabled: Bool,
) {
  spec changes_nothing = (old tx).members.get(id)?.disabled == is_disabled
  claim if succeeds and changes_nothing { identical(db, old db) }
  claim if succeeds and not changes_nothing {
    db.history.row((old db).history.size() + 1) is some(entry)
      and entry.event is :membership(change, member)
      and member.id == id
      and change
        == (if is_disabled { MembershipChange.removed } else { MembershipChange.let_back_in })
      and (if db.names.row(id) is some(name) { member.name == name })
      and (if db.names.row(tx.user_id) is some(name) { entry.secretary.name == name })
  }

  was_disabled = tx.members.get(id)?.disabled == true
  if is_disabled {
    members.disable(edit tx, id, members.as_staff(secretary), database)
    if not was_disabled { add_to_history(edit db, tx, id, :removed) }
    tx.log_after_commit("secretary {tx.user_id} removed {id}")
  } else {
    members.enable(edit tx, id, members.as_staff(secretary), database)
    if was_disabled {
      members.set_role(edit tx, id, Role.member.rank, members.as_staff(secretary), database)
      add_to_history(edit db, tx, id, :let_back_in)
    }

    tx.log_after_commit("secretary {tx.user_id} let back in {id}")
  }
}

fn add_to_history(edit db: State, tx: Tx, member_id: Str, change: MembershipChange) {
  history.add(edit db, tx, :membership(change, history.party(db, member_id)))
}
