// Tabs that choose the row for a cross section.
import widgets/tabs
import ../controls
import ../rules/grid { Row }

const all_rows: List<Row> = [0, 1, 2, 3]

pub view RowTabs(children: view()) {
  <tabs.Tabs
    id="rows"
    aria-label="Row to cut through"
    items={all_rows}
    selected={controls.row}
    on.select={controls.cut_through(value)}
  >
    view label(row) { "Row {grid.row_name(row)}" }
  </tabs.Tabs>
  <tabs.Panel id="rows">children()</tabs.Panel>
}
