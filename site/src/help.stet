// The rules in full, and the labels that introduce the parts of the first creature.
import widgets/dialog
import widgets/shortcuts
import ./commands

pub view Help(on.close) {
  <dialog.Dialog class="help" aria-label="How to play" on.close={on.close()}>
    <h2 tabindex="-1" autofocus>"How to play"</h2>
    <div class="help-columns">
      <ul>
        <li>
          <b>"Squeeze a chamber"</b>
          " and its beads leave one by one, starting from the notch, until it's empty or no valve will open. Its empty sockets show how much room it has."
        </li>
        <li>
          <b>"Tubes are always full."</b>
          " Each bead that goes in pushes one out at the far end, and none can overtake."
        </li>
        <li>
          <b>"Valves open one way,"</b>
          " and only if there's room at the end of the tube. A brass latch can hold one shut, and snapping it takes a move."
        </li>
        <li>
          <b>"At a fork,"</b>
          " each bead takes the open route with the most room at its end. On a tie, the lowest number wins."
        </li>
        <li>
          <b>"Gills turn beads red."</b>
          " A red bead that reaches an organ's gold cuff feeds it and turns blue, even if the organ has had enough."
        </li>
        <li>
          <b>"Feed every organ,"</b>
          " and your moves repeat as a rhythm. You can go on adding to it until round 2 begins, and after that a press stops it. The organs are hungry again in each round. If one goes short, the creature turns faint."
        </li>
        <li>
          <b>"Step through the rhythm"</b>
          " with Back and Forward, or press a spike to put the trace's cursor after that move. Once the creature is fed, Forward goes on into later rounds. Home and End go to the start and end of round 1."
        </li>
        <li>
          <b>"Edit at the cursor."</b>
          " In round 1, a move goes in there, and Delete removes the one before it. Later moves stay, and count toward par even if they now move nothing. In a later round, either only takes you back to round 1."
        </li>
        <li>
          <b>"If a rhythm isn't steady,"</b>
          " Show why goes to the move that first gives a starved organ less than it did a round earlier. Hint finds the fewest moves to add at the end, up to eight."
        </li>
        <li>
          <b>"Press a heart"</b>
          " that shows your best, to put the shortest sequence that has earned it on the trace. That counts as an edit."
        </li>
        <li>
          <b>"Undo takes back an edit,"</b>
          " or else the last move. When none is left, it brings back the sequence that Restart dropped."
        </li>
      </ul>
      <shortcuts.Sheet commands={commands.commands}/>
    </div>
    <footer><button class="primary" on.click={on.close()}>"Back to the creature"</button></footer>
  </dialog.Dialog>
}

pub view MudpipLabels() {
  <g class="labels" aria-hidden="true">
    <text x="445" y="148">"gills"</text>
    <text x="412" y="502">"belly"</text>
    <text x="428" y="290">"valve"</text>
    <text x="462" y="345">"chambers"</text>
    <path d="M 396 288 Q 362 288 344 276 M 408 344 Q 382 344 360 336 M 516 344 l 18 -5"/>
  </g>
}
