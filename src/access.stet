// The rules on who a connection is, as the claims in room.stet use them. None of this is built.
part of room

spec fn Room.has_role(self, client: ClientId) -> Bool {
  @roles.get(client) is some(role) and role is not :visitor(_)
}

spec fn Room.plays_as(self, client: ClientId, name: Str) -> Bool {
  @roles.get(client) is some(:player(its_name)) and its_name == name
}

// Whether this command earns a connection this role: the host's key, a name that nobody has had, or
// the code of the seat that has the name.
spec fn Room.admits(self, command: Command, role: Role) -> Bool {
  match (command, role) {
    (:host(key), :host) => sha256.sha256(key) == @host_key_hash
    (:join(name), :player(given)) => given == name and not @seats.has(names.key(name))
    (:rejoin(name, code), :player(given)) =>
      @seats.get(names.key(name)) is some(seat) and seat.code == code and seat.name == given
    else => false
  }
}

// Whether this connection has a role that it didn't have in `before`, other than a visitor's.
spec fn Room.has_promoted(self, before: Room, client: ClientId) -> Bool {
  @has_role(client) and not identical(@roles.get(client), before.roles.get(client))
}

// Whether nobody has a new role but `sender`, who wasn't in yet and whose command earned it.
spec fn Room.has_admitted_only(self, before: Room, sender: ClientId, command: Command) -> Bool {
  every client, role in @roles {
    if @has_promoted(before, client) {
      client == sender and not before.has_role(sender) and before.admits(command, role)
    }
  }
}

spec fn Room.has_admitted_nobody(self, before: Room) -> Bool {
  every client: ClientId { not @has_promoted(before, client) }
}

// Whether this command has the name and the code of the player on this connection.
spec fn Room.is_replaced_by(self, client: ClientId, command: Command) -> Bool {
  command is :rejoin(_, _)
    and @roles.get(client) is some(role)
    and role is :player(_)
    and @admits(command, role)
}

// Whether everyone who was in still has their role, apart from a player whom the command replaces.
spec fn Room.has_ousted_only(self, before: Room, command: Command) -> Bool {
  every client: ClientId {
    if before.has_role(client) and not before.is_replaced_by(client, command) {
      identical(@roles.get(client), before.roles.get(client))
    }
  }
}
