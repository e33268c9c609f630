// How the page writes weights, deliveries and drills.
import ../town/bin { Routine }
import ../town/clock
import ../town/drill { Drill }
import ../town/figures { Tenths, nearest_tenth }
import ../town/goods { Delivery, DeliveryId }
import ../town/network { Network, Part }
import ../town/trial { Sack }
import ../town/world { World }

pub fn kilograms(grams: Int) -> Text {
  if 0 < grams < 9_950 { return figure(nearest_tenth(grams)) }
  "{((grams + 500) / 1000).with_commas()} kg"
}

expect [0, 1_540, 24_499, 1_249_500].map(kilograms) == ["0 kg", "1.5 kg", "24 kg", "1,250 kg"]

// A weight that has already been rounded, as a recall's figures are, together.
pub fn figure(weight: Tenths) -> Text { "{(weight / 10).with_commas()}.{weight % 10} kg" }

expect [0, 7, 3_067, 12_500].map(figure) == ["0.0 kg", "0.7 kg", "306.7 kg", "1,250.0 kg"]

// How many times one weight goes into another, to the nearest tenth, with a half going up.
pub fn times(grams: Int, unit: Int) -> Text {
  tenths = nearest_tenth(grams * 1_000, among: unit)
  "{tenths / 10}.{tenths % 10}"
}

// A routine of none means that the bins differ.
pub fn routine(shared: Routine?) -> Text { shared?.title else "at odd times" }

// Such as "Elm Mill" or "the road from Barley Farm to Elm Mill".
pub fn part(network: Network, named: Part) -> Text {
  businesses = network.businesses
  match named {
    :business(id) => businesses[id].name
    :road(road) => "the road from {businesses[road.from].name} to {businesses[road.to].name}"
  }
}

// Such as "25 kg from Alder Farm to Dove Mill at 02:37".
fn sent(delivery: Delivery, from: Str, to: Str) -> Text {
  "{kilograms(delivery.goods.grams)} from {from} to {to} at {clock.time_of_day(delivery.trip.sent)}"
}

pub fn describe(world: World, id: DeliveryId) -> Text {
  (delivery, businesses) = (world.deliveries.all[id], world.network.businesses)
  sent(delivery, businesses[delivery.trip.road.from].name, businesses[delivery.trip.road.to].name)
}

pub fn describe_sack(ran: Drill, sack: Sack) -> Text {
  road = sack.delivery.trip.road
  sent(sack.delivery, ran.kept.sites[road.from].name, ran.kept.sites[road.to].name)
}

// Such as "15 businesses, notices by Courier, a wait of 18 minutes".
pub fn conditions(ran: Drill) -> Text {
  businesses = ran.kept.sites.size.with_noun("business", "businesses")
  "{businesses}, notices by {ran.kept.post.title}, a wait of {ran.wait.title}"
}
