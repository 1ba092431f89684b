// The account of all the water, whose two sides always come to the same total.
import ../session

pub view WaterBook() {
  live ledger = session.polder.ledger
  live in_basins = session.polder.plots.sum(plot => if plot.is_basin() { plot.water } else { 0 })
  live in_land = session.polder.stored() - @in_basins

  <section class="panel water-book">
    <h2>"Water book " <small class="muted">"in units"</small></h2>
    <div class="sides">
      <Side
        total="Came in"
        entries={[
          ("At start", @ledger.opening),
          ("Rain", @ledger.rain),
          ("Seepage", @ledger.seepage),
        ]}
      />
      <Side
        total="Counted"
        entries={[
          ("In the land", @in_land),
          ("In basins", @in_basins),
          ("Discharged", @ledger.discharge),
        ]}
      />
    </div>
  </section>
}

view Side(total: Str, entries: List<(Text, Int)>) {
  <dl class="figures">
    for (label, units) in entries key label {
      <div><dt>{label}</dt><dd>{units.with_commas()}</dd></div>
    }
    <div class="total"><dt>{total}</dt><dd>{entries.sum(entry => entry.1).with_commas()}</dd></div>
  </dl>
}
