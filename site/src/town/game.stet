// The world that the trainee plays in. Only the methods here can change it, and each has to keep it
// sound, so all that promises.stet says is true of what the page shows.
import shading { Vec2 }
import ../rules/ledger { BusinessId }
import ./bin { Routine }
import ./clock { second }
import ./counting
import ./goods { DeliveryId }
import ./layouts { Layout }
import ./network { Kind, Part }
import ./notices { Post }
import ./recalls { RecallId }
import ./setup { Setup }
import ./soundness { is_sound, only_adds_records }
import ./world { World, book_size }

pub type Game { pub readonly world: World }
  claim is_sound(@world)
  claim @world.has_fitting_offer()
  claim every method { only_adds_records(old @world, @world) }

const seed = 7

pub fn Game.new(layout: Layout, routine: Routine, most_lots: Size = book_size) -> Game {
  Game.opened(World(layout.network(), routine, seed), most_lots)
}

pub fn Game.of(kept: Setup, most_lots: Size = book_size) -> Game {
  claim is_set_up_as(result.world, kept) and result.world.has_inspector == kept.has_inspector

  Game.opened(first_world(kept), most_lots)
}

// The same trade from its very start, with no rye, lab or inspector.
pub fn Game.for_drill(kept: Setup) -> Game {
  claim is_set_up_as(result.world, kept) and result.world.case == :no_lab
  claim result.world.now == 0 and result.world.recalls.is_empty()

  Game { world: World { ..first_world(kept), case: :no_lab, has_inspector: false } }
}

// Whether a world has just this network, these bins' settings and this way for notices to go.
pub spec fn is_set_up_as(world: World, kept: Setup) -> Bool {
  world.network.roads == kept.roads
    and world.network.businesses.size == kept.sites.size
    and world.bins.size == kept.sites.size
    and (every id, site in kept.sites {
      business = world.network.businesses[id]
      business.is_open
        and business.kind == site.kind
        and business.name == site.name
        and identical(business.at, site.at)
    })
    and (every id, site in kept.sites { world.bins[id].routine == site.routine })
    and world.post == kept.post
}

fn first_world(kept: Setup) -> World {
  var fresh =
    World(kept.network() else panic("it couldn't have been drawn"), kept.usual_routine, seed)
  for id, site in kept.sites { fresh.bins[id].routine = site.routine }
  (fresh.post, fresh.has_inspector) = (kept.post, kept.has_inspector)
  fresh
}

// A game opens with some history behind it, so that there are deliveries to recall.
fn Game.opened(take fresh: World, most_lots: Size) -> Game {
  proved require is_sound(fresh) and fresh.removals.offer() is none

  fresh.run_for(54 * second)
  fresh.most_lots = most_lots
  Game { world: fresh }
}

// Another network, with the same settings.
pub fn Game.started_over(self, layout: Layout, routine: Routine) -> Game {
  var next = Game(layout, routine, most_lots: @world.most_lots)
  next.set_post(@world.post)
  next.set_inspector(@world.has_inspector)
  next
}

pub fn Game.with_new_book(self) -> Game { Game { world: @world.with_new_book() } }

pub fn Game.step(edit self) { @world.step() }

pub fn Game.recall(edit self, delivery: DeliveryId) -> RecallId {
  recalls.begin(edit @world, delivery)
}

pub fn Game.recount(edit self) { counting.recount(edit @world) }

// ## Settings

pub fn Game.set_routine(edit self, business: BusinessId, routine: Routine) {
  @world.bins[business].routine = routine
}

pub fn Game.set_post(edit self, post: Post) { @world.post = post }

pub fn Game.set_inspector(edit self, is_on_duty: Bool) { @world.has_inspector = is_on_duty }

// ## The network

pub fn Game.build(edit self, kind: Kind, at: Vec2, routine: Routine) {
  _ = @world.build(kind, at, routine)
}

pub fn Game.move(edit self, business: BusinessId, to: Vec2) { @world.network.move(business, to) }

pub fn Game.join(edit self, one: BusinessId, other: BusinessId) { @world.network.join(one, other) }

pub fn Game.remove(edit self, part: Part) { @world.remove(part) }

pub fn Game.undo(edit self) { @world.undo() }
