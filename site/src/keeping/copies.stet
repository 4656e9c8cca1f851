// The copies of a visit that the browser's storage may hold. erasing.stet says where this fits in.
//
// Chromium can give an earlier page an old copy of the tab's storage, even when it loads that page
// afresh. The device's storage is always up to date, but is no place for her answers. So a visit
// has a random id, under which the device keeps just how often it has changed, or that it was
// erased.
import json { Json }
import page
import storage
import ../visit

// Which visit a copy is of, and how often that had changed when the copy was saved.
data Version { id: Text, changes: Int }

// The last thing that happened to a visit, in any of its copies.
type Latest = changed(Int) | erased

Version is Json
Latest is Json

const visits_remembered = 100

live own_version =
  storage.slot<Version?>("visit-version", none, area: :session, shows_notice: false)

live latest_by_id = storage.slot("visit-fates", Map<Text, Latest>(), shows_notice: false)
live latest = if @own_version.value is some(own) { @latest_by_id.value.get(own.id) } else { none }

// Whether the visit has been changed in some other copy since this one.
pub live is_behind =
  @own_version.value is some(own) and @latest is some(:changed(changes)) and changes > own.changes

pub fn is_erased() -> Bool { @latest == :erased }

task note_changes {
  // A visit that was saved before there were ids gets one now.
  if not visit.is_blank() and @own_version.value is none { note_change() }
  loop {
    noted = (visit.home, visit.said)
    await until (visit.home, visit.said) != noted
    if not visit.is_blank() { note_change() }
  }
}

fn note_change() {
  id = @own_version.value?.id else page.uuid()
  changes = if @latest is some(:changed(so_far)) { so_far + 1 } else { 1 }
  @own_version.set(Version { id, changes })
  remember(id, :changed(changes))
}

pub fn note_erased() {
  if @own_version.value is some(own) { remember(own.id, :erased) }
  @own_version.set(none)
}

fn remember(id: Text, happened: Latest) {
  @latest_by_id.change(it => {
    // This moves it to the end, so the first is the one that has been left for longest.
    it.retain((other, _) => other != id)
    it[id] = happened
    oldest = it.keys()[0]
    if it.size > visits_remembered { it.retain((other, _) => other != oldest) }
  })
}

// Removes the visit from the tab's storage, along with any spare copies that its slot has kept.
pub fn sweep_tab() {
  for name in Storage.keys(:session) {
    if name.cut('.').0 == visit.storage_key { _ = Storage.set(:session, name, none) }
  }
}
