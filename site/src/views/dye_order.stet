// The bundles to dye in each color, for the whole group.
import fields
import extra/data_table { Query, column }
import ../rules/bundles { Bath, Lot }
import ../rules/catalog { Stock }
import ../rules/design { OwnCount }
import ../rules/review { Review }
import ../rules/store { Pile }
import ./dyes { Swatch }
import ./field { Field }
import ./sheet { Fact, Sheet, Totals }

pub view DyeOrder(review: Review) {
  (order, workshop) = (review.order, review.workshop)
  sizes = Set.of(order.lots().map(lot => lot.bundle_size)).map(size => size)
  stored = order.lots().sum(lot => lot.from_store.sum(pile => pile.count))

  <Sheet title="Dye order" review={review}>
    <Totals>
      <Fact label="Dancers">{workshop.dancers.with_commas()}</Fact>
      <Fact label="Plumes worn">{order.for_group.with_commas()}</Fact>
      <Fact label="Spares, at {workshop.spare_percent}%">{order.spares.with_commas()}</Fact>
      if stored > 0 { <Fact label="From the store">{stored.with_commas()}</Fact> }
      <Fact label={if sizes is [size] { "Bundles of {size}" } else { "Bundles" }}>
        {order.bundles.with_commas()}
      </Fact>
    </Totals>
    for bath in order.baths key bath.dye { <BathLots bath={bath} shows_store={stored > 0}/> }
    <p class="hint">
      "A bundle has one feather in one length, so each line is rounded up to whole bundles."
      if stored > 0 {
        " Stored plumes are already dyed, and longer ones are cut to size."
      }
      if order.lots().any(lot => lot.own_count is some(count) and count < lot.bundles) {
        " Where our count is too few for the group and its spares, the page's is ordered."
      }
      <span class="screen-only">
        " To order another number, type it under Our count. Clear it to go back to the page's."
      </span>
    </p>
  </Sheet>
}

data Row {
  stock: Stock,
  plume: Text,
  per_fan: Int,
  for_group: Int,
  spares: Int,
  stored: List<Pile>,
  size: Int,
  fewest: Int,
  own_count: OwnCount?,
  bundles: Int,
}

pub Row is fields.Fields

fn row_for(lot: Lot) -> Row {
  Row {
    stock: lot.stock,
    plume: "{lot.stock.feather.label}, {lot.stock.length} cm",
    per_fan: lot.per_fan,
    for_group: lot.for_group,
    spares: lot.spares,
    stored: lot.from_store,
    size: lot.bundle_size,
    fewest: lot.fewest,
    own_count: lot.own_count,
    bundles: lot.bundles,
  }
}

view BathLots(bath: Bath, shows_store: Bool) {
  // dye_order.css picks these out by their headings.
  live columns = [
    column("plume", "Plume", sortable: false, cell_class: "wrap"),
    column("per_fan", "In a fan", sortable: false),
    column("for_group", "Group", sortable: false),
    column("spares", "Spares", sortable: false),
    column("store", "From the store", numeric: true, cell_class: "wrap", has_data: false),
    column("size", "Bundle size", sortable: false),
    column("bundles", "Bundles", sortable: false, cell_class: "wrap"),
    column("own_count", "Our count", sortable: false, cell_class: "wrap"),
  ].filter(it => shows_store or it.field != "store")
  live rows = bath.lots.map(row_for)
  live table = data_table.table(@rows, row => row.plume, @columns, Query { page_size: @rows.size })

  <section>
    <h3>
      <Swatch dye={bath.dye}/>
      "{bath.dye.label}: {bath.bundles().with_noun("bundle", "bundles")}"
    </h3>
    <data_table.Table table={@table} label="{bath.dye.label} bundles" cards={false}>
      view cell(row, field) {
        match field {
          "plume" => {
            "{row.stock.feather.label}, "<span class="length">"{row.stock.length} cm"</span>
          }
          "store" => {
            if row.stored.is_empty() { "0" }
            for pile in row.stored key pile.stock.length {
              <div class="pile">
                <span>"{pile.count.with_commas()} of"</span>" "<span>"{pile.stock.length} cm"</span>
              </div>
            }
          }
          "bundles" => <Bundles row={row}/>
          "own_count" => <CountField stock={row.stock}/>
          else => "{@table.cell_text(row, field).with_commas()}"
        }
      }
    </data_table.Table>
  </section>
}

view Bundles(row: Row) {
  is_ours = row.own_count == row.bundles

  <b>
    if is_ours { "ours: " } {row.bundles.with_commas()}
  </b>
  if is_ours {
    <small>"page's: {row.fewest.with_commas()}"</small>
  } else if row.own_count is some(count) {
    <small class="too-few">"our {count.with_commas()} is too few"</small>
  }
}

view CountField(stock: Stock) {
  <div class="count">
    <Field entry={:own_count(stock)} label="Our count of {stock.label()}"/>
  </div>
}
