// Discards the pages that the browser has frozen for Back. erasing.stet says where that fits in.
//
// A page that's frozen in the back/forward cache keeps all that it last showed, and its Undo.
// That's out of date once the page has been opened again, and may have been erased since.
import browser

// The simulated browser has no BroadcastChannel, so each file of page tests puts the fake from
// helpers.tests in this port's place. One that doesn't moves to Chromium.
pub port FrozenPages {
  // Discards those that are frozen now, and lets this page be discarded for as long as it waits.
  discard_older() within forever
}

task discard_frozen_pages { _ = await FrozenPages.discard_older() }

pub data ByMessage {}

// The browser throws a frozen page away if a message comes that it's listening for.
pub ByMessage is FrozenPages {
  fn discard_older(self) -> FrozenPages.discard_older {
    channel = BroadcastChannel("screener opened")
    channel.post_message(none)
    loop { _ = await channel.next_message() }
  }
}
