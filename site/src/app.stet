// The page. The rules are in rules/, the simulation in town/, the pictures in draw/, and the
// state and controls in page/.
import ./page/map_view { MapView }

view Page() {
  <main class="dark">
    <MapView/>
  </main>
}
