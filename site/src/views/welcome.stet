// The first screen, which shows one family as each of the six programs sees it.
import ../rules/example
import ../visit
import ./lens { Lens }

pub view Welcome() {
  <div class="welcome">
    <div class="pitch">
      <h1 id="title" tabindex="-1">"One home." <br/> <em>"Six ways to count it."</em></h1>
      <p class="lead">
        "Every program has its own idea of who is in your household, and whose money counts. Describe your home once, and see which of six could help."
      </p>
      <div class="row actions">
        <button class="primary" on.click={visit.go_to(:people)}>"Describe my home"</button>
        <button on.click={if visit.is_blank() { visit.show_example() }}>
          "See an example"
        </button>
      </div>
      <ul>
        <li>
          <b>"A rough guess will do. "</b>"We ask for an exact figure only when it’s a close call."
        </li>
        <li><b>"No needless questions. "</b>"Once a program is settled, we stop asking for it."</li>
        <li><b>"Nothing is sent anywhere. "</b>"Your answers stay in this tab."</li>
      </ul>
    </div>
    <Lens home={example.family} first={:pantry} caption="An example family. Pick a program."/>
  </div>
}
