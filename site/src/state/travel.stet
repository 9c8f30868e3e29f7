// The address says which market is open, so Back works and a fair can be shared.
import browser
import router
import time
import ../rules/outings { Outing }
import ./dragging
import ./play
import ./progress
import ./service

const fair_count = 99_999

pub fn today() -> time.Date { time.date(Clock.now() + 1m * Window.utc_offset_minutes()) }

fn named_in_address() -> Outing? {
  Outing.from_query(router.query("day"), router.query("fair"), router.query("prize"))
}

// An address that names no market leads to where the player left off.
pub fn destination() -> Outing {
  named_in_address() else progress.first_unfinished_day() else outings.fair_of(today())
}

task follow_address {
  restart on router.url

  wanted = destination()

  // Where the player left off keeps changing, so Back, a reload and a friend all need the name.
  if named_in_address() is none { router.replace(wanted.href()) }
  if wanted == play.outing { return }
  dragging.cancel()
  service.forget()
  play.open(wanted)
}

// The address to give a friend, without anything else that this one came with.
pub fn full_address(outing: Outing) -> Text {
  "{window.location.origin}{window.location.pathname}{outing.href()}"
}

fn any_number() -> Int { 1 + Random.below(fair_count) }

pub fn go_to_any_fair() { router.push(Outing.fair(any_number()).href()) }

pub fn go_to_any_prize_fair() { router.push(Outing.prize(any_number()).href()) }
