// How a break's ratings vary with the wind, the tide and the swell.
import extra/data_table
import ../../share/conditions { Tide }
import ../../share/scores { Score }
import ../../src/reports { SwellBand, WindRow }
import ./marks { WindArrow }
import ./wording

pub view WindAndTideTable(rows: List<WindRow>) {
  live columns = [data_table.column("wind", "Wind from", sortable: false)]
    + Tide.all.map(tide => data_table.column(tide.name, "{tide.label} tide", has_data: false))
  live table = data_table.table(rows, row => row.wind.name, @columns)

  <data_table.Table table={@table} label="Ratings by wind and tide" cards={false}>
    view cell(row, field) {
      if Tide.from_name(field) is some(tide) {
        <HeatCell score={row.tides[Int(tide)]}/>
      } else {
        <span><WindArrow wind={row.wind}/>" {row.wind.short}"</span>
      }
    }
  </data_table.Table>
  <p class="muted key">"Average stars, with the number of sessions in brackets."</p>
}

view HeatCell(score: Score) {
  <span class="heat heat-{score.nearest_rating() else 0}">
    <strong>{wording.average(score)}</strong>
    if score.count > 0 { <small>" ({score.count})"</small> }
  </span>
}

pub view SwellChart(bands: [SwellBand]) {
  <dl class="bars">
    for i, band in bands key i {
      <div>
        <dt>
          if band.through is some(top) { "{band.from}–{top} m" } else { "{band.from} m and up" }
        </dt>
        <dd>
          <span class="track">
            <span
              class="bar heat-{band.score.nearest_rating() else 0}"
              style.width="{percent_of_best(band.score)}%"
            ></span>
          </span>
          <span class="figure">
            <strong>{wording.average(band.score)}</strong>
            if band.score.count > 0 { <small>" ({band.score.count})"</small> }
          </span>
        </dd>
      </div>
    }
  </dl>
}

// Five stars, which is 50 tenths, fills the bar.
fn percent_of_best(score: Score) -> Int { (score.average()?.units else 0) * 2 }
