// The card that someone follows to build one fan, socket by socket.
import fields
import extra/data_table { Query, column }
import ../rules/assembly { Step }
import ../rules/bundles
import ../rules/catalog { Dye }
import ../rules/design { Design, max_sockets }
import ../rules/layout
import ../rules/review { Review }
import ../units { kilograms }
import ./dyes { Swatch }
import ./plan { Plan }
import ./sheet { Fact, Sheet }

pub view AssemblyCard(review: Review) {
  design = review.design

  <Sheet title="Assembly card" review={review}>
    <div class="overview">
      <div class="drawing"><Plan review={review}/></div>
      <dl>
        <Fact label="Frame">"{design.frame.label}, leaning back {design.lean}°"</Fact>
        <Fact label="Plumes in one fan">"{review.sockets.size}"</Fact>
        <Fact label="Trimmings">
          if design.trimmings.is_empty() {
            "None"
          } else {
            {Set.of(design.trimmings).map(it => it.label).join(", ")}
          }
        </Fact>
        <Fact label="Weight and backward pull">
          "{kilograms(review.weight)} and {kilograms(review.pull)}"
        </Fact>
        <Fact label="Fans to make">{review.workshop.dancers.with_commas()}</Fact>
      </dl>
    </div>
    <p class="hint">
      "Face the front of the fan. C is the center socket, and L and R count outward from it to your left and right. "
      "Angles are from straight up. Start with the outermost ring."
    </p>
    for index in reverse 0..design.rings.size { <RingSteps design={design} index={index}/> }
  </Sheet>
}

data Row { sockets: Text, angle: Text, color: Dye, bundle: Text, cut: Text, plumes: Int }

pub Row is fields.Fields

fn row_for(step: Step) -> Row {
  (socket, plume) = (step.socket, step.socket.plume)
  Row {
    sockets: if step.twin is some(twin) {
      "{socket.name()} + {twin.name()}"
    } else {
      socket.name()
    },
    angle: "{(F64(socket.angle.abs()) / 10.0).to_fixed(1)}°",
    color: plume.dye,
    bundle: "{bundles.stock_for(plume).length} cm",
    cut: "{plume.length} cm",
    plumes: step.plume_count(),
  }
}

view RingSteps(design: Design, index: Int) {
  // The steps are in the order that they're done, so they can't be sorted.
  live columns = [
    column("sockets", "Socket", sortable: false),
    column("angle", "Angle", sortable: false),
    column("color", "Color", sortable: false),
    column("bundle", "Bundle", sortable: false, numeric: true),
    column("cut", "Cut to", sortable: false, numeric: true),
    column("plumes", "Plumes", sortable: false),
  ]
  live rows = assembly.steps(design, index).map(row_for)
  live table =
    data_table.table(@rows, row => row.sockets, @columns, Query { page_size: max_sockets })

  ring = design.rings[index]
  tips = if ring.tip == :bare { "" } else { " with {ring.tip.name} tips" }

  <section>
    <h3>
      "Ring {index + 1}: {ring.sockets} {ring.feather.name} plumes{tips}, {layout.wire_radius(design.frame, index)} cm from the hub"
    </h3>
    <data_table.Table table={@table} label="Ring {index + 1}'s sockets" cards={false}>
      view cell(row, field) {
        match field {
          "sockets" => <b class="tick">{row.sockets}</b>
          "color" => <span><Swatch dye={row.color}/>" {row.color.label}"</span>
          else => "{@table.cell_text(row, field)}"
        }
      }
    </data_table.Table>
  </section>
}
