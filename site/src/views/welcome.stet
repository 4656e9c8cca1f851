// The first screen, which shows one family as each of the six programs sees it.
import widgets/tabs
import ../rules/example
import ../rules/membership
import ../rules/programs { Program }
import ../visit
import ./emblem { Emblem }
import ./picture { Picture }
import ./words

pub view Welcome() {
  <div class="welcome">
    <div class="pitch">
      <h1 id="title" tabindex="-1">"One home." <br/> <em>"Six ways to count it."</em></h1>
      <p class="lead">
        "Every program has its own idea of who is in your household, and whose money counts. Describe your home once, and see which of six could help."
      </p>
      <div class="row actions">
        <button class="primary" on.click={visit.go_to(:people)}>"Describe my home"</button>
      </div>
      <ul>
        <li>
          <b>"A rough guess will do. "</b>"We ask for an exact figure only when it’s a close call."
        </li>
        <li><b>"No needless questions. "</b>"Once a program is settled, we stop asking for it."</li>
        <li><b>"Nothing is sent anywhere. "</b>"Your answers stay in this tab."</li>
      </ul>
    </div>
    <Demonstration/>
  </div>
}

view Demonstration() {
  var shown = Program.pantry
  live size = membership.members(@shown, example.family).size

  <section class="panel demonstration" aria-label="An example family" data-program={@shown}>
    <tabs.Tabs
      id="programs"
      aria-label="Programs"
      items={Program.all}
      selected={@shown}
      on.select={@shown = value}
    >
      view label(program) {
        <Emblem program={program}/>
        {program.title}
      }
    </tabs.Tabs>
    <tabs.Panel id="programs">
      <Picture home={example.family} program={@shown}/>
      <h2>"{@shown.title} counts {words.head_count(@size)} here"</h2>
      <p class="muted">{membership.who_counts(@shown)}</p>
    </tabs.Panel>
  </section>
}
