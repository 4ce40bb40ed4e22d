// Shows where the weight and the backward pull come from.
import fields
import extra/data_table { column }
import ../rules/catalog { Item }
import ../rules/load { Source }
import ../rules/review { Review }
import ./guesses { Guesses }
import ./picture { Picture }

data Row { part: Text, grams: Int, pull: Int }

pub Row is fields.Fields

pub view LoadReport(review: Review) {
  live columns = [column("part", "Part"), column("grams", "Weight (g)"), column("pull", "Pull (g)")]
  live table = data_table.table(rows(review), row => row.part, @columns)

  <div class="report">
    <div class="figure">
      <Picture scene={:side_view} label="The dancer from the side, with the forces on her harness"/>
    </div>
    <div class="parts">
      <data_table.Table table={@table} label="Weight and pull by part" cards={false}>
        view cell(row, field) {
          match field {
            "part" => "{row.part}"
            else => "{@table.cell_text(row, field).with_commas()}"
          }
        }
      </data_table.Table>
      <Guesses review={review}/>
      <p class="hint">
        "The harness pivots on its belt, so the shoulder straps hold back all that's behind it. "
        "These are estimates, so weigh the first fan before you make the rest."
      </p>
    </div>
  </div>
}

fn rows(review: Review) -> List<Row> {
  parts = load.parts(review.design, review.workshop.headwind, review.materials.weights)
  parts.map(part => Row { part: name_of(part.source, review), grams: part.grams, pull: part.pull })
}

fn name_of(source: Source, review: Review) -> Text {
  match source {
    :frame => Item.frame(review.design.frame).label()
    :ring(index) => "Ring {index + 1}, {review.design.rings[index].feather.name}"
    :trimming(trimming) => Item.trimming(trimming).label()
    :wind => "Headwind"
  }
}
