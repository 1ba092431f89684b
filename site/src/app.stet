// Below the Sea, a game of windmills, tides and sinking peat.
import widgets/toasts
import widgets/tooltips
import ./advice_bar { AdviceBar }
import ./controls
import ./map/map { PolderMap }
import ./panels/forecast { Forecast }
import ./panels/inspector { Inspector }
import ./panels/water_book { WaterBook }
import ./report/report { Report }
import ./section/row_tabs { RowTabs }
import ./section/scale { Scale }
import ./section/section { CrossSection }
import ./session
import ./toolbar { Toolbar }
import ./top_bar { TopBar }
import ./wind_vane { WindVane }

view Page() {
  <div class="page light">
    <TopBar/>
    if session.game.is_over() { <Report/> } else { <Board/> }
    <tooltips.Tooltips/>
    <toasts.ToastList/>
  </div>
}

view Board() {
  <main class="board">
    <div class="stage">
      <AdviceBar/>
      <div class="outdoors"><Toolbar/><PolderMap/><WindVane/></div>
    </div>
    <section class="panel cut">
      <h2>"Cross section"</h2>
      <RowTabs>
        <CrossSection row={controls.row} scale={Scale { top: 220, pixels_per_meter: 25 }}/>
      </RowTabs>
    </section>
    <aside><Inspector/><Forecast/><WaterBook/></aside>
  </main>
}
