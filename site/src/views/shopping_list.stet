// What to buy for the whole group.
import fields
import extra/data_table { Query, column }
import ../rules/catalog { Item }
import ../rules/review { Review }
import ../rules/shopping { Line }
import ./sheet { Fact, Sheet }

data Row { name: Text, amount: Text }

pub Row is fields.Fields

fn name_of(item: Item) -> Text {
  match item {
    :plume(feather, length) => "{feather.label}, {length} cm"
    :tip(tip) => "{tip.label} tip"
    :socket => "Socket"
    :wire => "Wire"
    :frame(frame) => "{frame.label} frame"
    :trimming(trimming) => trimming.label
  }
}

fn row_for(line: Line) -> Row {
  Row {
    name: name_of(line.item),
    amount: match line.item {
      :plume(_, _) => "{line.count.with_noun("bundle", "bundles")} of {line.size.with_commas()}"
      :wire => "{line.count.with_commas()} m"
      else => line.count.with_commas()
    },
  }
}

pub view ShoppingList(review: Review) {
  live columns = [
    column("name", "Item", sortable: false, cell_class: "wrap"),
    column("amount", "To buy", sortable: false, numeric: true, cell_class: "wrap"),
  ]
  live rows = shopping.lines(review).map(row_for)
  live table = data_table.table(@rows, row => row.name, @columns, Query { page_size: @rows.size })

  <Sheet title="Shopping list" review={review}>
    <dl>
      <Fact label="Dancers">{review.workshop.dancers.with_commas()}</Fact>
    </dl>
    <div class="lines">
      <data_table.Table table={@table} label="What to buy" cards={false}/>
    </div>
    <p class="hint">
      "The bundles are the dye order's, with the colors added together. "
      "Plumes and tips include {review.workshop.spare_percent}% spares, and nothing else has any."
    </p>
  </Sheet>
}
