// How many eggs have hatched, are waiting and are lost, under the dial and in the record.
import ../rules/clutch { Tally }

pub view Count(tally: Tally) {
  <ul class="tally">
    <li><b>"{tally.hatched}"</b>" hatched"</li>
    <li><b>"{tally.waiting}"</b>" waiting"</li>
    <li><b>"{tally.lost}"</b>" lost"</li>
  </ul>
}
