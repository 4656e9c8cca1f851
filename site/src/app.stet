// A benefits screener. Its rules are in rules/, its state is in visit.stet and keeping/, and its
// screens are in views/.
import icons { Icon }
import site
import widgets/dialog
import widgets/toasts
import ./visit
import ./keeping/copies
import ./keeping/erasing
import ./keeping/frozen { FrozenPages }
import ./views/desk { Desk }
import ./views/welcome { Welcome }

const config = site.Config { base: "./" }

with FrozenPages = frozen.ByMessage {}

// Erasing or replacing a visit can't be undone, so the visitor has to agree first, unless she has
// nothing to lose, or has already erased another copy of it.
claim before erasing.start_over() {
  dialog.confirm returned true
    or visit.is_untouched_example returned true
    or copies.is_erased returned true
}

claim before visit.show_example() {
  dialog.confirm returned true
    or visit.is_untouched_example returned true
    or visit.is_blank returned true
}

claim before erasing.remove_person(_) { dialog.confirm returned true }

// Nothing else may write a visit. If a new writer could lose one, give it a claim like those above.
claim never uses erasing.erase_all_but except [erasing.start_over, erasing.remove_person]
claim never uses visit.replace_with except [erasing.erase_all_but]

claim never uses Storage.set except [
  erasing.start_over,
  visit.show_example,
  erasing.remove_person,
  visit.go_to,
  visit.add_person,
  visit.correct_person,
  visit.set_shares_meals,
  visit.set_supporter,
  visit.record,
  visit.take_back,
  copies.note_change,
]

view Page() {
  <div class="page">
    <header class="masthead">
      <p class="wordmark"><Icon name={icons.house_heart}/>"Help My Household Could Get"</p>
      if visit.is_example { <span class="badge warning">"Example"</span> }
      if visit.step is not none {
        <button class="ghost" on.click={start_over()}>"Start over"</button>
      }
    </header>
    <main>
      if copies.is_behind {
        <p class="alert warning" role="alert">
          "This is an earlier copy of your visit, without your latest changes. If you came here by the browser’s Back button, go forward again."
        </p>
      }
      match visit.step {
        none => <Welcome/>
        some(step) => <Desk step={step}/>
      }
    </main>
    <footer>
      "All six programs, their limits and their amounts are made up. This isn’t advice about real benefits."
    </footer>
    <dialog.ConfirmDialog/>
    <toasts.ToastList/>
  </div>
}

action start_over() {
  skip if running

  if visit.is_untouched_example() { return erasing.start_over() }
  detail = "This erases everyone that you’ve listed, and all of your answers."
  if await dialog.confirm("Start over?", detail: detail, accept: "Erase", is_destructive: true) {
    erasing.start_over()
  }
}
