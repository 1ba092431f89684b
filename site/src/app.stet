// Below the Sea, a game of windmills, tides and sinking peat.
import widgets/toasts
import widgets/tooltips
import ./advice_bar { AdviceBar }
import ./map/map { PolderMap }
import ./panels/inspector { Inspector }
import ./toolbar { Toolbar }
import ./top_bar { TopBar }
import ./wind_vane { WindVane }

view Page() {
  <div class="page light">
    <TopBar/>
    <main class="board">
      <div class="stage">
        <AdviceBar/>
        <div class="outdoors"><Toolbar/><PolderMap/><WindVane/></div>
      </div>
      <aside><Inspector/></aside>
    </main>
    <tooltips.Tooltips/>
    <toasts.ToastList/>
  </div>
}
