import icons { Icon }
import site
import widgets/tooltips
import ./board { Board }
import ./clue_list { ClueList }
import ./game
import ./keys
import ./pad { Commentary, Pad }
import ./programme { Programme }
import ./stage { Stage }

// The page works from any folder of a site.
const config = site.Config { base: "./" }

view Page() {
  <title>"{game.bill.title(game.act)} · Whatever the Audience Throws"</title>
  <div class="theatre light" on.keydown={keys.press(event)}>
    <Marquee/>
    <main>
      <Stage/>
      <section class="paper desk" aria-label="Chart">
        <Board key={game.bill}/><Commentary/><Pad/>
      </section>
      <section class="paper playbill" aria-label="Clues"><ActTitle/><ClueList/></section>
    </main>
    <tooltips.Tooltips/>
  </div>
}

view Marquee() {
  var shows_programme = false

  <header class="marquee">
    <h1>"Whatever the Audience Throws"</h1>
    <button class="ghost" aria-label="Programme" on.click={@shows_programme = true}>
      <Icon name={icons.ticket}/>
      <span class="wide-only">"Programme"</span>
    </button>
  </header>
  if @shows_programme { <Programme on.close={@shows_programme = false}/> }
}

view ActTitle() {
  <hgroup>
    <p>"{game.bill.venue.title} · Act {game.bill.number}"</p>
    <h2>{game.bill.title(game.act)}</h2>
  </hgroup>
}
