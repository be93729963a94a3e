// The act that's being played, and what its audience throws.
import router
import ./billing { Billing }
import ./composer
import ./progress
import ./props { Prop }
import ./swaps { Swaps }

// This is read once, so that playing in another tab doesn't change the act in this one.
var resumed = progress.last_played() else billing.opening

pub live bill = billing.parse(router.query("act") else "") else @resumed
pub live swaps = progress.swaps_of(@bill) else Swaps()

live puzzle_with_originals = composer.compose(@bill.venue, @bill.number)
pub live act_with_originals = @puzzle_with_originals.act

// The views use only these two, which have the stand-ins, so they can't disagree.
pub live puzzle = @puzzle_with_originals.with_stand_ins(@swaps)
pub live act = @puzzle.act

// The address always names the act, so that it can be sent to a friend.
task name_act_in_address {
  restart on @bill

  if router.query("act") != @bill.id() { router.replace("?act={@bill.id()}") }
}

pub fn open(other: Billing) { router.push("?act={other.id()}") }

pub fn swap(thrown: Prop, wanted: Prop) {
  progress.save_swaps(@bill, @swaps.swapped(thrown, wanted))
}
