import ./board { Board }

view Page() {
  <div class="theatre">
    <header class="marquee"><h1>"Whatever the Audience Throws"</h1></header>
    <main>
      <section class="paper desk light" aria-label="Chart"><Board/></section>
    </main>
  </div>
}
