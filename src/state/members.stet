// Who may sign in, and whose names are taken.
part of state

const max_members = 50_000

pub fn State.admits(self, caller: Caller) -> Bool {
  match caller {
    :staff => true
    :member(name, token) => @tokens.get(name) == token
  }
}

pub fn State.is_member(self, name: Name) -> Bool { @tokens.has(name) }

pub spec fn State.is_taken(self, name: Name) -> Bool { @names.row(name) is not none }

// No climb, retired or not, no invitation and no ascent is under this name.
pub spec fn State.has_nothing_under(self, name: Name) -> Bool {
  (every id: ClimbId {
    if @climbs.row(id) is some(climb) { climb.author != name and not climb.editors.has(name) }
  })
    and (every key: (ClimbId, Version) { @versions.row(key)?.author != name })
    and every key: AscentKey { @ascents.row(key) is none or key.2 != name }
}

// Every change begins with this.
pub fn State.act_for(edit self, caller: Caller) {
  if not @admits(caller) { fail Rejection.denied }
  @actor = match caller {
    :staff => Actor.staff
    :member(name, _) => Actor.member(name)
  }
}

// Takes a name for a newcomer, for good.
pub fn State.enroll(edit self, name: Name, token: TokenHash) {
  claim succeeds == (not (old self).is_taken(name) and (old @tokens).size() < max_members)
  claim if succeeds {
    every tried: TokenHash { @admits(:member(name, tried)) == (tried == token) }
  }

  if @names.has(name) { fail Rejection.taken }
  if @tokens.size() >= max_members { fail Rejection.full }
  @names.insert(name, ())
  @tokens.put(name, token)
}

// Gives a name's owner a new token, even if they were revoked. Their old one stops working.
pub fn State.reissue(edit self, name: Name, token: TokenHash) {
  claim succeeds
    == ((old self).is_taken(name)
      and ((old self).is_member(name) or (old @tokens).size() < max_members))
  claim if succeeds {
    every tried: TokenHash { @admits(:member(name, tried)) == (tried == token) }
  }

  if not @names.has(name) { fail Rejection.no_member }
  if @tokens.size() >= max_members and not @is_member(name) { fail Rejection.full }
  @tokens.put(name, token)
}

pub fn State.revoke(edit self, name: Name) {
  claim every tried: TokenHash { not @admits(:member(name, tried)) }

  if not @is_member(name) { fail Rejection.no_member }
  @tokens.remove(name)
}
