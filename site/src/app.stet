import widgets/tooltips
import ./board { Board }
import ./clue_list { ClueList }
import ./keys
import ./pad { Commentary, Pad }

view Page() {
  <div class="theatre light" on.keydown={keys.press(event)}>
    <header class="marquee"><h1>"Whatever the Audience Throws"</h1></header>
    <main>
      <section class="paper desk" aria-label="Chart"><Board/><Commentary/><Pad/></section>
      <section class="paper playbill" aria-label="Clues"><ClueList/></section>
    </main>
    <tooltips.Tooltips/>
  </div>
}
