// What to buy for the whole group, and what it costs. Prices are typed beside the lines.
import fields
import extra/data_table { Query, column }
import ../rules/catalog { Item }
import ../rules/review { Review }
import ../rules/shopping { Charge }
import ../units { reais }
import ./field { Field }
import ./sheet { Fact, Sheet, Totals }

data Row { item: Item, name: Text, amount: Text, price: Text, cost: Text }

pub Row is fields.Fields

table price_unit(item: Item) -> Str {
  :plume(_, _) => "a plume"
  :wire        => "a meter"
  _            => "each"
}

fn row_for(charge: Charge) -> Row {
  line = charge.line
  Row {
    item: line.item,
    name: line.item.label(),
    amount: match line.item {
      :plume(_, _) => "{line.count.with_noun("bundle", "bundles")} of {line.size.with_commas()}"
      :wire => "{line.count.with_commas()} m"
      else => line.count.with_commas()
    },
    price: charge.price.map(price => "{reais(price)} {price_unit(line.item)}") else "",
    cost: charge.cost.map(reais) else "No price",
  }
}

pub view ShoppingList(review: Review) {
  // shopping_list.css picks these out by their headings.
  live columns = [
    column("name", "Item", sortable: false, cell_class: "wrap"),
    column("amount", "To buy", sortable: false, numeric: true, cell_class: "wrap"),
    column("price", "Price", sortable: false, numeric: true, cell_class: "wrap"),
    column("cost", "Cost", sortable: false, numeric: true, cell_class: "card-top"),
  ]
  live bill = shopping.bill_for(review)
  live rows = @bill.charges.map(row_for)
  live table = data_table.table(@rows, row => row.name, @columns, Query { page_size: @rows.size })

  at_least = if @bill.unpriced > 0 { "at least " } else { "" }

  <Sheet title="Shopping list" review={review}>
    <Totals>
      <Fact label="Dancers">{review.workshop.dancers.with_commas()}</Fact>
      <Fact label="Total">"{at_least}{reais(@bill.total)}"</Fact>
      <Fact label="For a dancer">"{at_least}{reais(@bill.per_dancer)}"</Fact>
    </Totals>
    if @bill.unpriced > 0 {
      <p class="unpriced">"{@bill.unpriced.with_noun("line has", "lines have")} no price."</p>
    }
    <div class="lines">
      <data_table.Table table={@table} label="What to buy">
        view cell(row, field) {
          match field {
            "price" => <Price item={row.item} printed={row.price}/>
            else => "{@table.cell_text(row, field)}"
          }
        }
      </data_table.Table>
    </div>
    <p class="hint">
      "The bundles are the dye order's, with the colors added together. "
      "Plumes and tips include {review.workshop.spare_percent}% spares, and nothing else has any. "
      "Whole bundles are paid for."
    </p>
  </Sheet>
}

// Paper has the price that's in use, even while the field holds one that's refused.
view Price(item: Item, printed: Str) {
  <div class="price screen-only">
    <Field entry={:detail(:price(item))} label="Price of {item.label()}" unit={price_unit(item)}>
      "R$"
    </Field>
  </div>
  <span class="printed">{printed}</span>
}
