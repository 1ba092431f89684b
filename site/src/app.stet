// Below the Sea, a game of windmills, tides and sinking peat.
import widgets/toasts
import widgets/tooltips
import ./map/map { PolderMap }
import ./panels/inspector { Inspector }
import ./top_bar { TopBar }
import ./wind_vane { WindVane }

view Page() {
  <div class="page light">
    <TopBar/>
    <main class="board">
      <div class="stage"><PolderMap/><WindVane/></div>
      <aside><Inspector/></aside>
    </main>
    <tooltips.Tooltips/>
    <toasts.ToastList/>
  </div>
}
