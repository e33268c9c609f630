// What the side panel reports: the lab's news, how a recall is going, and where all the flour is.
import icons { Icon }
import ../town/figures { Figures }
import ../town/recalls { Recall }
import ../town/tally { Fate }
import ./focus
import ./presses
import ./valley
import ./words

pub view LabReport() {
  live reported = valley.game.world.case.reported_sack()

  <section class="lab" class.urgent={@reported is not none} aria-live="polite">
    if @reported is some(sack) {
      <h2><Icon name={icons.flask_conical}/>"Rye, labeled as wheat"</h2>
      <p>"The lab has traced it to one sack: {words.describe(valley.game.world, sack)}."</p>
      <button
        class="primary"
        on.click={if not presses.is_stray_click(event) { valley.recall(sack) }}
      >
        "Recall that sack"
      </button>
    } else {
      <h2><Icon name={icons.flask_conical}/>"No news from the lab"</h2>
      <p>
        "In the chart, each band is a bin, each thread is a delivery, and each bead is a sack leaving a farm. Tap any thread or bead to recall it."
      </p>
    }
  </section>
}

pub view RecallReport() {
  live recall = focus.recall.map(id => valley.game.world.recalls[id])

  <section class="recall">
    if @recall is some(shown) {
      rounded = Figures.of(shown.tally)
      <h2><Icon name={icons.mail_warning}/>{heading(shown)}</h2>
      <p class="delivery">{words.describe(valley.game.world, shown.delivery)}</p>
      <p class="flagged">
        <strong>{words.figure(rounded.flagged)}</strong>
        " flagged, {times_its_weight(shown)} times its weight"
      </p>
      <Breakdown rounded={rounded}/>
    } else {
      <h2><Icon name={icons.mail_warning}/>"No recall yet"</h2>
      <Key/>
    }
  </section>
}

pub view Key() {
  <ul class="key">
    <li>
      <i class="suspect"></i>"A recall turns amber every lot that the delivery could have got into."
    </li>
    <li>
      <i class="notice"></i>
      "Notices chase those lots. A business goes on shipping them until its own notice comes."
    </li>
    <li><i class="clean"></i>"Emptying a bin ends the trail."</li>
    <li><i class="rye"></i>"The rye itself fades as it's blended, and no business can see it."</li>
    <li>
      <i class="preview"></i>
      "Pointing at a delivery turns blue every lot that recalling it would flag."
    </li>
  </ul>
}

fn heading(recall: Recall) -> Text {
  told = recall.heard.size.with_noun("business", "businesses")
  if recall.ended is none { "Recalling: {told} told" } else { "Recall over: {told} told" }
}

fn times_its_weight(recall: Recall) -> Text {
  weight = valley.game.world.deliveries.all[recall.delivery].goods.grams
  words.times(recall.tally.total(), weight)
}

view Breakdown(rounded: Figures) {
  <div class="stack-bar" aria-hidden="true">
    for fate in Fate.all {
      <span class="fate-{fate.name}" style.flex-grow={rounded.at(fate)}></span>
    }
  </div>
  <dl>
    for fate in Fate.all {
      <div>
        <dt><i class="fate-{fate.name}"></i>{fate.title}</dt>
        <dd>{words.figure(rounded.at(fate))}</dd>
      </div>
    }
  </dl>
}

// The ledger's own total, beside the sum of its lots.
pub view Balance() {
  live harvested = valley.game.world.ledger.harvested

  <section class="balance">
    <h2><Icon name={icons.scale}/>"Every gram accounted for"</h2>
    <dl>
      <Weight
        label="In bins and vans"
        grams={valley.balance.at(:at_large) + valley.balance.at(:going_back)}
      />
      for fate in [Fate.sold, :returned, :thrown_out] {
        <Weight label={fate.title} grams={valley.balance.at(fate)}/>
      }
      <Weight label="Harvested" grams={@harvested}/>
    </dl>
  </section>
}

view Weight(label: Str, grams: Int) {
  <div><dt>{label}</dt><dd>"{grams.with_commas()} g"</dd></div>
}
