// A trainee meddles at random, and the whole world is audited.
import ../testing/audits { audit_returns, audit_rye, audit_weights, sightings, watch_step }
import ../testing/meddling { Meddling, meddle }
import ../testing/worlds { finish_recalls, looped_towns, world_after }

test "whatever the trainee does, no gram is lost and every recall ends" (
  routine: Routine,
  meddlings: List<Meddling>,
) {
  set_time_limit(120s)
  var world = world_after(15, looped_towns(), routine)
  for move in meddlings {
    meddle(edit world, move)
    world.step()
  }

  audit_weights(world)
  finish_recalls(edit world, within: 120)
  audit_weights(world)
  for (it, place) in sightings(world) {
    expect place == :sold or not world.ledger.lineage.is_suspect(it.lot)
  }
}

data Turn { recall: u8?, meddling: Meddling, ticks: u8 }

test "whatever the trainee does, vans keep time, and what's caught goes all the way back" (
  routine: Routine,
  turns: List<Turn>,
) {
  set_time_limit(240s)
  var world = world_after(40, looped_towns(), routine)
  var removed = Map<BusinessId, Tick>()
  for turn in turns {
    if turn.recall is some(back) { meddle(edit world, :recall(back)) }
    were_open = world.network.open_ids()
    meddle(edit world, turn.meddling)
    for id in were_open {
      if not world.is_open(id) { removed[id] = world.now }
    }

    for _ in 0..=turn.ticks / 8 { watch_step(edit world, removed) }
  }

  for _ in 0..180 * second {
    if world.recalls.any(recall => recall.ended is none)
        or removed.any((_, at) => world.now - at <= 20 * second) {
      watch_step(edit world, removed)
    }
  }

  expect world.recalls.all(recall => recall.ended is not none)
  audit_weights(world)
  audit_returns(world)
  audit_rye(edit world)
}
