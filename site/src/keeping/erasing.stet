// Erases a visit, or one person in it, so that the next visitor can't bring it back.
//
// visit.stet saves her answers in the tab's own storage, and nowhere else. Saving over them isn't
// enough, since they can live on in five places:
//
// - The tab's storage keeps the old text if the browser refuses the save, and a slot keeps spare
//   copies under keys such as "visit.unread". `copies.sweep_tab` removes those first.
// - Undo has her earlier answers. `visit.replace_with` clears it, as does a change by another page.
// - A notice may name someone, so `start_over` dismisses them all.
// - A page that the browser has frozen for Back keeps all that it had. frozen.stet has the browser
//   discard it as soon as the page is opened again.
// - A duplicate of the tab, or a page that's reached by Back, may have an old copy of the tab's
//   storage. copies.stet recognizes one. If its visit has been erased, `erase_old_copy` erases it
//   too, and if it's just out of date, app.stet warns her.
//
// app.stet claims that nothing is erased without a yes.
import ../rules/person { PersonId }
import ../views/notices
import ../visit { Visit }
import ./copies

pub fn start_over() {
  erase_all_but(Visit {})
  copies.note_erased()
  notices.dismiss_all()
  visit.turn_page()
}

pub fn remove_person(id: PersonId) {
  var kept = copy visit.current
  kept.home.remove(id)
  kept.said.forget(id)
  erase_all_but(kept)
}

fn erase_all_but(kept: Visit) {
  copies.sweep_tab()
  visit.replace_with(kept)
}

// The claim on `start_over` can't see what was waited for, so this asks again.
task erase_old_copy {
  loop {
    await until copies.is_erased()
    if copies.is_erased() { start_over() }
  }
}
