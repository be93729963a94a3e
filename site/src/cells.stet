// One cell of the chart, which is one juggler's hand on one beat.
import ./act { Hand, juggler_of }
import ./chart
import ./cursor
import ./game
import ./journeys
import ./layout
import ./prompter
import ./prop_art { PropIcon }
import ./props { Prop }
import ./sketch
import ./wording
import ./worksheet

// This many are drawn small, in a circle that has grown.
const many_strikes = 5

pub view Cell(hand: Hand) {
  live center = layout.center(game.act, hand)
  live prop = journeys.prop_in(worksheet.all_journeys, hand)
  live is_waiting = game.act.must_catch(hand) and not chart.is_fed(worksheet.throws, hand)
  live is_crowded = chart.is_crowded(game.act, worksheet.throws, hand)

  <div
    class="cell"
    class.waiting={@is_waiting}
    class.aimed-at={sketch.flight?.landing() == hand}
    class.crowded={@is_crowded}
    class.hinted={prompter.hint?.hand() == hand}
    id="cell-{hand}"
    data-hand={hand}
    style.left="{@center.x}%"
    style.top="{@center.y}%"
    style.--prop={@prop?.color else "#8a7b68"}
  >
    if game.act.must_throw(hand) {
      <ThrowingHand hand={hand} prop={@prop}/>
    } else if game.act.must_catch(hand) {
      <KeepingHand hand={hand} prop={@prop}/>
    } else {
      <span class="rest" role="img" aria-label="{wording.place(hand)} rests">"rest"</span>
    }
    if worksheet.shown_with_stand_ins.pencilled_in(hand) is some(pencilled) {
      <span class="pencilled {juggler_of(hand).name}">
        <PropIcon prop={pencilled} is_pencilled={true}/>
      </span>
    }
  </div>
}

view ThrowingHand(hand: Hand, prop: Prop?) {
  live flight = chart.flight_from(worksheet.throws, hand)
  live written = @flight.map(flight => wording.notation(flight.throw))
  live fate = @flight.map(flight => chart.fate(game.act, worksheet.throws, flight))
  live strikes = worksheet.shown_with_stand_ins.strikes_in(game.act, hand).map(wording.notation)

  <HandButton
    hand={hand}
    class="plain hand {@fate?.name else "blank"}"
    on.pointerdown={sketch.pick_up(hand, event)}
    on.pointermove={}
    aria-label="{wording.place(hand)} throws {wording.thing(prop)}: {@written else "blank"}{notes_in(hand)}"
  >
    {@written else ""}
  </HandButton>
  if not @strikes.is_empty() {
    <span class="strikes" class.many={@strikes.size >= many_strikes} aria-hidden="true">
      for strike in @strikes { <s>{strike}</s> }
    </span>
  }

  // A tossed prop is already drawn at the start of its toss.
  if prop is some(known) and game.act.roles[hand] is not :receives(_) {
    <span class="carried {juggler_of(hand).name}"><PropIcon prop={known}/></span>
  }
}

view KeepingHand(hand: Hand, prop: Prop?) {
  live label = "{wording.place(hand)} holds {wording.thing(prop)}{notes_in(hand)}"

  if cursor.can_select(hand) {
    <HandButton hand={hand} class="plain keeper" aria-label={@label}>
      if prop is some(known) { <PropIcon prop={known}/> }
    </HandButton>
  } else {
    <span class="keeper" role="img" aria-label={@label}>
      if prop is some(known) { <PropIcon prop={known}/> }
    </span>
  }
}

view HandButton(hand: Hand, children: view(), ...button) {
  <button
    id="hand-{hand}"
    aria-current={hand == cursor.selected and not worksheet.is_solved}
    tabindex={if hand == cursor.selected { 0 } else { -1 }}
    on.focus={cursor.select(hand)}
    on.click={cursor.select(hand)}
    ...
  >
    children()
  </button>
}

// The end of a hand's name, such as ", 2 and 1p struck out, the hat pencilled in".
fn notes_in(hand: Hand) -> Text {
  strikes = worksheet.shown_with_stand_ins.strikes_in(game.act, hand).map(wording.notation)
  var words = ""
  if not strikes.is_empty() { words.add(", {wording.listed(strikes)} struck out") }
  if worksheet.shown_with_stand_ins.pencilled_in(hand) is some(prop) {
    words.add(", the {prop.name} pencilled in")
  }

  words
}
