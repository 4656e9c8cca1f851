// One home, with a tab for each program that shows whom it counts.
import widgets/tabs
import ../rules/household { Household }
import ../rules/membership
import ../rules/programs { Program }
import ./emblem { Emblem }
import ./picture { Picture }
import ./words

pub view Lens(home: Household, first: Program, caption: Str) {
  var shown = first
  live size = membership.members(@shown, home).size

  <aside class="panel lens" aria-label={caption} data-program={@shown}>
    <p class="eyebrow">{caption}</p>
    <tabs.Tabs
      id="programs"
      aria-label="Programs"
      items={Program.all}
      selected={@shown}
      on.select={@shown = value}
    >
      view label(program) {
        <Emblem program={program}/>
        {program.title}
      }
    </tabs.Tabs>
    <tabs.Panel id="programs">
      <Picture home={home} program={@shown}/>
      <h2>"{@shown.title} counts {words.head_count(@size)} here"</h2>
      <p class="rule muted">{membership.who_counts(@shown)}</p>
    </tabs.Panel>
  </aside>
}
