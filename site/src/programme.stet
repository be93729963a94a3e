// The programme, from which an act is chosen.
import icons { Icon }
import widgets/dialog
import ./billing { Billing, listed_acts }
import ./game
import ./progress
import ./venues { Venue }

pub view Programme(on.close) {
  <dialog.Dialog class="programme" aria-label="Programme" on.close={on.close()}>
    <header>
      <h2>"Tonight’s programme"</h2>
      <button class="ghost icon" aria-label="Close" on.click={on.close()}>
        <Icon name={icons.x}/>
      </button>
    </header>
    for venue in Venue.all {
      <VenueActs
        venue={venue}
        on.choose={
          on.close()
          game.open(value)
        }
      />
    }
  </dialog.Dialog>
}

view VenueActs(venue: Venue, on.choose: Billing) {
  <section>
    <h3>{venue.title}</h3>
    <p>
      "{venue.own + venue.tossed} props over {venue.beats} beats, with throws up to {venue.highest}"
    </p>
    <div class="tickets">
      for number in 1..=listed_acts {
        bill = Billing { venue, number }
        <Ticket bill={bill} on.click={on.choose(bill)}/>
      }
      <button
        class="ghost"
        aria-label="Surprise me at the {venue.title}"
        on.click={on.choose(encore(venue))}
      >
        <Icon name={icons.dices}/>
        "Surprise me"
      </button>
    </div>
  </section>
}

fn encore(venue: Venue) -> Billing {
  Billing { venue, number: listed_acts + 1 + Random.below(billing.last_number - listed_acts) }
}

view Ticket(bill: Billing, ...button) {
  live state: Literal = if progress.was_solved(bill) {
    "solved"
  } else if progress.was_begun(bill) {
    "begun"
  } else {
    "new"
  }

  <button
    class="plain ticket {@state}"
    aria-label="{bill.venue.title} act {bill.number}, {@state}"
    aria-current={bill == game.bill}
    ...
  >
    "{bill.number}"
    if @state == "solved" { <Icon name={icons.star}/> }
    if @state == "begun" { <Icon name={icons.pencil}/> }
  </button>
}
