// Composes every act that an address can name, and solves each from its sentences alone. That takes
// about ten minutes on four cores. Run it after a change to the composer, the clues or the wording:
//
//     stet build slow/every_act.stet -o tmp/every_act && tmp/every_act
import parallel
import ../site/src/billing { Billing }
import ../site/src/composer
import ../site/src/reader
import ../site/src/venues { Venue }
import ../site/src/wording

fn is_fair(bill: Billing) -> Bool {
  made = composer.compose(bill.venue, bill.number)
  reader.charts_that_fit(made.act, made.clues.map(wording.sentence)) == [made.solution]
}

fn main() -> u8 {
  var failures = 0
  for venue in Venue.all {
    bills = List.filled_by(billing.last_number, i => Billing { venue, number: i + 1 })
    unfair = parallel.filter(bills, bill => not is_fair(bill))
    for bill in unfair {
      Console.print("{bill.id()}: the sentences don't leave just its chart")
    }

    Console.print("{venue.title}: {bills.size - unfair.size} of {bills.size} passed")
    failures += unfair.size
  }

  if failures == 0 { 0 } else { 1 }
}
