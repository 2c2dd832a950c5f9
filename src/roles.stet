// The roles, and who counts as a manager.
import server/members { Member, Members }

// Each account has one role, which is saved as its rank (`user.role`). An export that takes `Staff`
// in place of `User` is only for managers.
pub type Role = clerk | manager

// The gap is for later roles, since a saved rank can't change its meaning.
pub table Role.rank(self) -> Int {
  :clerk   => 0
  :manager => 5
}

// For a caller, the rank is all that matters, since nobody is signed in unless they've accepted
// their invitation and aren't disabled. Claims and rules compare a caller's rank for themselves, so
// that a slip here can't change them too.
pub fn is_manager(rank: Int) -> Bool { rank >= Role.manager.rank() }

pub fn with_rank(rank: Int) -> Role {
  if is_manager(rank) { :manager } else { :clerk }
}

// ## Other people's accounts

// They can act as a manager now.
pub fn is_in_office(member: Member) -> Bool { has_taken_office(member) and not member.disabled }

// They may have sent invitations. That's still so once they're disabled, and isn't for someone who
// has only been invited as a manager.
pub fn has_taken_office(member: Member) -> Bool { is_manager(member.role) and not member.invited }

// The invitations that they sent may stand. This is `is_in_office` for a sender, who was signed in
// to send them, and so isn't asked whether they've accepted.
pub fn may_keep_invitations(sender: Member) -> Bool {
  is_manager(sender.role) and not sender.disabled
}

pub fn has_another_manager(everyone: Members, user_id: Str) -> Bool {
  everyone.list().items.any(member => member.id != user_id and is_in_office(member))
}
