// Chromium can give an earlier page an old copy of the tab's storage, even when it loads that page
// afresh. The device's storage is always up to date, but is no place for her answers. So a visit
// has a random id, under which the device keeps just how often it has changed, or that it was
// erased.
import json { Json }
import page
import storage

data Version { id: Text, changes: Int }
type Fate = changed(Int) | erased

Version is Json
Fate is Json

const visits_remembered = 100

live here = storage.slot<Version?>("visit-version", none, area: :session, shows_notice: false)
live fates = storage.slot("visit-fates", Map<Text, Fate>(), shows_notice: false)
live fate = if @here.value is some(own) { @fates.value.get(own.id) } else { none }

pub live has_id = @here.value is not none

// Whether the visit has been changed in some other copy since this one.
pub live is_behind =
  @here.value is some(own) and @fate is some(:changed(latest)) and latest > own.changes

pub fn is_erased() -> Bool { @fate == :erased }

pub fn note_change() {
  id = @here.value?.id else page.uuid()
  changes = if @fate is some(:changed(latest)) { latest + 1 } else { 1 }
  @here.set(Version { id, changes })
  remember(id, :changed(changes))
}

pub fn note_erased() {
  if @here.value is some(own) { remember(own.id, :erased) }
  @here.set(none)
}

fn remember(id: Text, news: Fate) {
  @fates.change(it => {
    // This moves it to the end, so the first is the one that has been left for longest.
    it.retain((other, _) => other != id)
    it[id] = news
    oldest = it.keys()[0]
    if it.size > visits_remembered { it.retain((other, _) => other != oldest) }
  })
}
