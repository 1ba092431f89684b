// Below the Sea, a game of windmills, tides and sinking peat.
import icons { Icon }
import widgets/toasts
import widgets/tooltips
import ./advice_bar { AdviceBar }
import ./controls
import ./dialogs/help { Help }
import ./dialogs/new_game { NewGame }
import ./keys
import ./map/map { PolderMap }
import ./panels/forecast { Forecast }
import ./panels/inspector { Inspector }
import ./panels/water_book { WaterBook }
import ./report/report { Report }
import ./section/row_tabs { RowTabs }
import ./section/scale { Scale }
import ./section/section { CrossSection }
import ./session
import ./toolbar { Toolbar }
import ./top_bar { TopBar }
import ./wind_vane { WindVane }

type Overlay = help | new_game

var overlay: Overlay? = none

fn show(chosen: Overlay) {
  session.pause()
  @overlay = chosen
}

view Page() {
  <div class="page light" on.keydown={keys.press(event)}>
    <TopBar>
      <button class="ghost icon" aria-label="Help" data-tip="How to play" on.click={show(:help)}>
        <Icon name={icons.circle_question_mark}/>
      </button>
      <button
        class="ghost icon"
        aria-label="New game"
        data-tip="New game"
        on.click={show(:new_game)}
      >
        <Icon name={icons.map}/>
      </button>
    </TopBar>
    if session.game.is_over() {
      <Report><button class="primary" on.click={show(:new_game)}>"Play again"</button></Report>
    } else {
      <Board/>
    }
    if @overlay == :help { <Help on.close={@overlay = none}/> }
    if @overlay == :new_game { <NewGame on.close={@overlay = none}/> }
    <tooltips.Tooltips/>
    <toasts.ToastList/>
  </div>
}

view Board() {
  <main class="board">
    <div class="stage">
      <AdviceBar/>
      <div class="outdoors"><Toolbar/><div class="pan"><PolderMap/></div><WindVane/></div>
    </div>
    <section class="panel cut">
      <h2>"Cross section"</h2>
      <RowTabs>
        <CrossSection row={controls.row} scale={Scale { top: 220, pixels_per_meter: 25 }}/>
      </RowTabs>
    </section>
    <aside><Inspector/><Forecast/><WaterBook/></aside>
  </main>
}
