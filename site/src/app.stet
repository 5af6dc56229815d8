import widgets/toasts
import ./keeper
import ./views/board { Board }
import ./views/tools { EditingBar, Tools }

view Page() {
  <div class="page dark">
    <header>
      <h1>"Two Baits " <small>"for a"</small> " Griffin"</h1>
    </header>
    <main>
      <div class="stage"><Board/><EditingBar/></div>
      <aside class="stack">
        <hgroup><h2>{keeper.level.title}</h2><p>{keeper.level.story}</p></hgroup>
        <Tools/>
      </aside>
    </main>
    <toasts.ToastList/>
  </div>
}
