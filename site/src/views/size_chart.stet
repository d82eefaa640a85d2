// Every size of the new garment at once, in one length: what it measures, and how that will feel.
import fields
import extra/data_table
import ../body { Area }
import ../catalog { Garment, LabelSize, Length, Style }
import ../forecast { forecast, is_ruled_out }
import ../state
import ../words
import ./mirror { Marked }

data ChartRow { size: LabelSize }
ChartRow is fields.Fields

fn columns_for(style: Style) -> List<data_table.Column> {
  var columns: List<data_table.Column> = [data_table.column("size", "Size", sortable: false)]
  for area in style.areas() {
    title = words.capitalized(words.part(area))
    columns.push(data_table.column(area.name, title, sortable: false, has_data: false))
  }

  columns
}

pub view SizeChart(of: Style, length: Length) {
  live rows = LabelSize.all.map(size => ChartRow { size })
  live columns = columns_for(of)
  live table = data_table.table(@rows, row => row.size.name, @columns)

  <details>
    <summary>"Compare every size"</summary>
    <p class="muted">"The numbers are the garment's own measurements, before it stretches."</p>
    <data_table.Table
      table={@table}
      label="Sizes of the {of.title}"
      cards={false}
      class="chart pin-first"
    >
      view cell(row, field) {
        garment = Garment { style: of, size: row.size, length }
        if Area.from_name(field) is some(area) {
          <Cell garment={garment} area={area}/>
        } else {
          <Marked
            text={garment.label()}
            is_recommended={garment == state.recommended}
            is_too_tight={is_ruled_out(state.owned, garment)}
          />
        }
      }
    </data_table.Table>
  </details>
}

view Cell(garment: Garment, area: Area) {
  outlook = forecast(state.owned, garment, area)
  known = outlook?.if_known()

  <div class="cell" data-feel={known?.tightest.name}>
    <span class="tag" data-feel={known?.loosest.name}>{words.forecast(area, outlook)}</span>
    <small class="muted">{state.unit.length(garment.cut(area).measure)}</small>
  </div>
}
