// The dialog that explains the game.
import widgets/dialog
import widgets/shortcuts
import ../keys
import ../rules/cargo { Thing }

pub view Help(on.close) {
  <dialog.Dialog aria-label="How to play" on.close={on.close()}>
    <h2>"How to play"</h2>
    <p>
      "Win by shifting the balance until the other climber can't safely reach anything. On your turn:"
    </p>
    <ol>
      <li>
        <strong>"Shuffle"</strong>
        " to a free square beside you, but not diagonally. The balance point has to stay on the safe patch, whether on the green or the amber."
      </li>
      <li>
        <strong>"Eat or slide"</strong>
        " something on one of the eight squares around you. A slide goes to a free square beside it. Now the point has to be on the green."
      </li>
      <li><strong>"A strap is let out,"</strong>" and the amber strip is gone for good."</li>
    </ol>
    <p>
      <strong>"You can count it all."</strong>
      " The kettle weighs {Thing.kettle.weight}, so sliding it moves the point {Thing.kettle.weight} notches. Landing right on an edge is safe."
    </p>
    <p>
      <strong>"What you eat stays with you."</strong>
      " A heavier climber pushes the point further, but needs more room to shuffle."
    </p>
    <p>
      <strong>"Nobody falls."</strong>
      " An unsafe move is taken back, and you lose only when you have no safe turn at all."
    </p>
    <p>
      <strong>"Quick breakfast,"</strong>
      " under New game, starts with twelve straps already out, for a shorter game that's tense from the start."
    </p>
    <p>
      <strong>"Look back when it's over."</strong>
      " “A win in 2” means stranding the other climber within two of your own turns, whatever they do. A missed win doesn't begin the quickest one. A slip hands them a win in 3 or fewer, when it needn't have."
    </p>
    <details>
      <summary>"Keys"</summary>
      <shortcuts.Sheet commands={keys.commands}/>
      <shortcuts.Sheet commands={keys.look_back_commands}/>
    </details>
    <footer><button class="primary" on.click={on.close()}>"Let's eat"</button></footer>
  </dialog.Dialog>
}
