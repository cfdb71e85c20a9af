// The "Park it" button.
import icons { Icon }
import ./presses { Button }
import ./readout { Edge }

pub view ParkButton(edge: Edge, on.park) {
  <Button
    kind={:park_button}
    class="park-it {edge.name}"
    aria-label="Park it"
    aria-keyshortcuts="Enter"
    on.choose={on.park()}
  >
    <Icon name={icons.square_parking}/>"Park it"<kbd class="wide-only">"Enter"</kbd>
  </Button>
}
