// Below the Sea, a game of windmills, tides and sinking peat.
import ./map/map { PolderMap }
import ./top_bar { TopBar }

view Page() {
  <div class="page light">
    <TopBar/>
    <main class="board">
      <div class="stage"><PolderMap/></div>
    </main>
  </div>
}
