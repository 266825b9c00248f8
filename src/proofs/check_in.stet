// Why a unit that does as it's told holds just what was chosen for it.
part of check_in

proof fn brings_about(reply: Load, wanted: [Addition], stored: [Held]) {
  spec wanted_held = wanted.map(each_one => each_one.held())

  require stored.all_distinct(held => held.id)
  require every held in stored { reply.removes(held.id) == not wanted_held.has(held) }
  require reply.add == wanted.filter(each_one => not stored.has(each_one.held()))

  claim reply.leaves_holding(wanted, stored)
  claim reply.applied_to(stored).size <= wanted.size

  kept = stored.filter(held => not reply.removes(held.id))
  already_held = wanted.filter(each_one => stored.has(each_one.held()))
  already_ids = already_held.map(each_one => each_one.id)

  // What's kept has distinct ids, each of which is wanted, so it takes no more slots than those do.
  prove kept.all_distinct(held => held.id)
  prove every held in kept { already_ids.has(held.id) } by {
    prove wanted_held.has(held)
    if wanted.first_where(each_one => each_one.held() == held) is some(same) {
      prove stored.has(same.held()) and same.id == held.id
      prove already_held.has(same)
    }
  }

  pigeonhole(kept, held => held.id, already_ids)
  prove already_held.size + reply.add.size == wanted.size
}
