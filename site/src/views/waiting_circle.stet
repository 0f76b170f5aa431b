import ../rules/circle { Circle }
import ../session
import ../words
import ./chips { WaferChip }

// Lists who waits for whom. The style sheet draws a line from the last wafer back to the first.
pub view WaitingCircle(circle: Circle) {
  <ol class="circle" aria-label="The circle of waiting wafers">
    for link in circle.links() key link.0 {
      <li>
        <WaferChip wafer={link.0}/>
        " {words.wait(session.tool, circle.layout, link.0, link.1)}"
      </li>
    }
  </ol>
}
