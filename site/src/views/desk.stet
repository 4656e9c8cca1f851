// The interview's frame, which has the row of steps and the one that the visitor is at.
import ../rules/programs { Program }
import ../visit { Step }
import ./board { Board }
import ./lens { Lens }
import ./people { People }
import ./questions { Questions }
import ./results { Results }
import ./review { Review }
import ./ties { Meals, Support }

pub view Desk(step: Step) {
  <nav class="steps" aria-label="Steps">
    for other in Step.all {
      <button
        class="plain"
        aria-current={if other == step { "step" } else { "false" }}
        on.click={visit.go_to(other)}
      >
        {other.label}
      </button>
    }
  </nav>
  match step {
    :people => <HouseholdStep step={step} lens={:warmth}><People/></HouseholdStep>
    :meals => <HouseholdStep step={step} lens={:pantry}><Meals/></HouseholdStep>
    :support => <HouseholdStep step={step} lens={:clinic}><Support/></HouseholdStep>
    :income => {
      <div class="desk"><Questions/><Board/></div>
      <Review/>
    }
    :results => <Results/>
  }
}

// The picture starts on `lens`, which is the program that this step matters most to.
view HouseholdStep(step: Step, lens: Program, children: view()) {
  <div class="desk">
    <section class="panel interview">
      children()
      <div class="row actions">
        if Step.all.get(Int(step) - 1) is some(previous) {
          <button class="ghost" on.click={visit.go_to(previous)}>"Back"</button>
        }
        <button class="primary end" on.click={visit.go_to(Step.all[Int(step) + 1])}>
          "Continue"
        </button>
      </div>
    </section>
    <Lens home={visit.home} first={lens} caption="Your home, as each program sees it"/>
  </div>
}
