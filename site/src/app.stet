import ./levels { levels }
import ./views/board { Board }

view Page() {
  <div class="page dark">
    <header>
      <h1>"Two Baits " <small>"for a"</small> " Griffin"</h1>
    </header>
    <main>
      <div class="stage"><Board level={levels[0]}/></div>
      <aside class="stack">
        <hgroup><h2>{levels[0].title}</h2><p>{levels[0].story}</p></hgroup>
      </aside>
    </main>
  </div>
}
