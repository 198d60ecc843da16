// Why what's true of each flock is true of each member.
part of flocks

proof fn sights_are_fair(all: Flocks, arena: Arena, lamps: Nearby) {
  require all.is_formed(),
    every flock in all.flocks { flock.has_seen_fairly(arena, lamps, all.poses, all.ids.size) }
  claim every member in all.members { all.has_seen_fairly(arena, lamps, member.id) }

  prove every slot, id in all.ids { all.has_seen_fairly(arena, lamps, id) } by {
    place = all.places[id]
    flock = all.flocks[place / lanes]
    prove flock.slots.start + place % lanes == slot and all.at(id) == all.poses.at(slot)
    slots_are_members(all, arena, all.at(id))
  }
}

proof fn slots_are_members(all: Flocks, arena: Arena, at: Point) {
  require all.is_formed()
  claim if all.poses.shine_on(all.ids.size, arena, at) { all.shine_on(arena, at) }
}
