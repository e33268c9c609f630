// What the trainee has set up, which is all that's kept from one visit to the next.
import json { Json }
import shading { Vec2 }
import ./bin { Routine }
import ./network { Business, Kind, Network, Road }
import ./notices { Post }
import ./world { World }

// An open business, and its bin's setting.
pub data Site { kind: Kind, name: Text, at: Vec2, routine: Routine }

// Roads join positions in `sites`. `usual_routine` is the setting for new bins. `is_drawn` says
// that something has been built, moved, joined or removed since a ready-made network was chosen.
pub data Setup {
  sites: List<Site>,
  roads: List<Road>,
  usual_routine: Routine,
  post: Post,
  has_inspector: Bool,
  shows_rye: Bool,
  is_drawn: Bool,
}

pub Setup is Json { is_saved = true }

// Closed businesses are left out, so the rest are numbered afresh.
pub fn Setup.of(
  world: World,
  usual_routine: Routine,
  shows_rye: Bool = true,
  is_drawn: Bool = false,
) -> Setup {
  spec businesses = world.network.businesses
  claim result.sites.size == businesses.count(it => it.is_open)
  claim every id, it in businesses {
    if it.is_open {
      any site in result.sites {
        identical(site, Site {
          kind: it.kind,
          name: it.name,
          at: it.at,
          routine: world.bins[id].routine,
        })
      }
    }
  }

  claim result.roads.size == world.network.roads.size
  claim every k, road in world.network.roads {
    result.sites[result.roads[k].from].name == businesses[road.from].name
      and result.sites[result.roads[k].to].name == businesses[road.to].name
  }

  claim result.post == world.post and result.has_inspector == world.has_inspector

  open = world.network.open_ids()
  sites = open.map(id => {
    business = world.network.businesses[id]
    Site {
      kind: business.kind,
      name: business.name,
      at: business.at,
      routine: world.bins[id].routine,
    }
  })

  roads = world.network.roads.map(road => Road {
    from: open.find(road.from) else panic("a road's seller is open"),
    to: open.find(road.to) else panic("a road's buyer is open"),
  })

  Setup {
    sites,
    roads,
    usual_routine,
    post: world.post,
    has_inspector: world.has_inspector,
    shows_rye,
    is_drawn,
  }
}

// It's none unless it could have been drawn.
pub fn Setup.network(self) -> Network? {
  Network.restored(@sites.map(it => Business { kind: it.kind, name: it.name, at: it.at }), @roads)
}

pub fn Setup.with_all_bins(self, routine: Routine) -> Setup {
  Setup { ..self, sites: @sites.map(site => Site { ..site, routine }), usual_routine: routine }
}

// The trainee can't see how a network came to be, or in what order its roads were drawn.
pub fn Setup.looks_like(self, other: Setup) -> Bool {
  Set.of(@roads) == Set.of(other.roads)
    and Setup { ..self, roads: other.roads, is_drawn: other.is_drawn } == other
}

pub fn Setup.written(self) -> Text { json.encode(self) }

// The text may have been damaged, or written by hand.
pub fn Setup.read(text: Str) -> Setup? {
  claim if result is some(found) { found.network() is not none }

  found = try json.try_decode<Setup>(text)
  if found.network() is none { none } else { found }
}
