import icons { Icon }
import site
import widgets/tooltips
import ./band
import ./board { Board }
import ./clue_list { ClueList }
import ./commentary_line { CommentaryLine }
import ./game
import ./help { Help, Rules }
import ./keys
import ./pad { Pad }
import ./programme { Programme }
import ./stage { Stage }

// The page works from any folder of a site.
const config = site.Config { base: "./" }

view Page() {
  <title>"{game.bill.title(game.act)} · Whatever the Audience Throws"</title>
  <div class="theatre light" on.keydown={keys.press(event)}>
    <Marquee/>
    <main>
      <Stage/>
      <section class="paper desk" id="desk" aria-label="Chart">
        <Board key={game.bill}/><CommentaryLine/><Pad/>
      </section>
      <section class="paper playbill" aria-label="Clues">
        <ActTitle/>
        <ClueList/>
        if game.bill.venue is :street | :fair { <aside aria-label="Rules"><Rules/></aside> }
      </section>
    </main>
    <tooltips.Tooltips/>
  </div>
}

type Leaflet = programme | help

view Marquee() {
  var leaflet: Leaflet? = none

  <header class="marquee">
    <h1>"Whatever the Audience Throws"</h1>
    <MarqueeButton label="Sound" aria-pressed={band.is_on} on.click={band.toggle()}>
      if band.is_on { <Icon name={icons.volume_2}/> } else { <Icon name={icons.volume_x}/> }
    </MarqueeButton>
    <MarqueeButton label="How to play" on.click={@leaflet = :help}>
      <Icon name={icons.circle_question_mark}/>
    </MarqueeButton>
    <MarqueeButton label="Programme" on.click={@leaflet = :programme}>
      <Icon name={icons.ticket}/>
    </MarqueeButton>
  </header>
  if @leaflet == :help { <Help on.close={@leaflet = none}/> }
  if @leaflet == :programme { <Programme on.close={@leaflet = none}/> }
}

view MarqueeButton(label: Str, children: view(), ...button) {
  <button class="ghost" aria-label={label} ...>
    children()<span class="wide-only">{label}</span>
  </button>
}

view ActTitle() {
  <hgroup>
    <p>"{game.bill.venue.title} · Act {game.bill.number}"</p>
    <h2>{game.bill.title(game.act)}</h2>
  </hgroup>
}
