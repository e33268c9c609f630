// What a trainee can do to a world, for tests that do it at random.
import shading { vec2 }
import ../town/bin { Routine }
import ../town/network { Kind }
import ../town/notices { Post }
import ../town/recalls
import ../town/world { World }

pub type Meddling =
  | wait(u8)
  | recall(u8)
  | build(Kind, u8, u8)
  | join(u8, u8)
  | cut(u8)
  | move(u8, u8, u8)
  | close(u8)
  | undo
  | set_routine(u8, Routine)
  | set_post(Post)

pub fn meddle(edit world: World, meddling: Meddling) {
  count = world.bins.size
  match meddling {
    :wait(time) => world.run_for(Int(time) / 2)
    :recall(back) => _ = recalls.begin(edit world, max(world.deliveries.all.size - 1 - back, 0))
    :build(kind, x, y) => _ = world.build(kind, vec2(F32(x), F32(y) / 2), :every_2) catch _ { 0 }
    :join(from, to) => world.network.join(Int(from) % count, Int(to) % count) catch _ {}
    :cut(k) => if world.network.roads.get(Int(k) % 16) is some(road) { world.remove(:road(road)) }
    :move(id, x, y) => world.network.move(Int(id) % count, vec2(F32(x), F32(y) / 2))
    :close(id) => world.remove(:business(Int(id) % count))
    :undo => world.undo() catch _ {}
    :set_routine(id, routine) => world.bins[Int(id) % count].routine = routine
    :set_post(post) => world.post = post
  }
}
