import ../rules/circle { Circle }
import ../session
import ../words
import ./chips { WaferChip }

// Lists who waits for whom. Where each waits for just the next, the style sheet draws arrows from
// one to another, and from the last back to the first.
pub view WaitingCircle(circle: Circle) {
  <ol class="circle" class.ring={not circle.has_choice()} aria-label="The circle of waiting wafers">
    for wafer in words.in_order(circle) {
      <li><WaferChip wafer={wafer}/>" {words.wait(session.tool, circle, wafer)}"</li>
    }
  </ol>
}
