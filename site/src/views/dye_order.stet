// The bundles to dye in each color, for the whole group.
import extra/data_table { Query, column }
import ../rules/bundles { Bath, Lot }
import ../rules/review { Review }
import ./dyes { Swatch }
import ./field { Field }
import ./sheet { Fact, Sheet, Totals }

pub view DyeOrder(review: Review) {
  (order, workshop) = (review.order, review.workshop)
  sizes = Set.of(order.lots().map(lot => lot.bundle_size)).map(size => size)
  stored = order.lots().sum(lot => lot.from_store.sum(pile => pile.count))

  <Sheet title="Dye order" review={review}>
    <Totals>
      <Fact label="Dancers">{workshop.dancers.with_commas()}</Fact>
      <Fact label="Plumes worn">{order.for_group.with_commas()}</Fact>
      <Fact label="Spares, at {workshop.spare_percent}%">{order.spares.with_commas()}</Fact>
      if stored > 0 { <Fact label="From the store">{stored.with_commas()}</Fact> }
      <Fact label={if sizes is [size] { "Bundles of {size}" } else { "Bundles" }}>
        {order.bundles.with_commas()}
      </Fact>
    </Totals>
    for bath in order.baths key bath.dye { <BathLots bath={bath} shows_store={stored > 0}/> }
    <p class="hint">
      "A bundle has one feather in one length, so each line is rounded up to whole bundles."
      if stored > 0 {
        " Stored plumes are already dyed, and longer ones are cut to size."
      }
      if order.lots().any(lot => lot.own_count_use() is :too_few(_)) {
        " Where our count is too few for the group and its spares, the page's is ordered."
      }
      <span class="screen-only">
        " To order another number, type it under Our count. Clear it to go back to the page's."
      </span>
    </p>
  </Sheet>
}

view BathLots(bath: Bath, shows_store: Bool) {
  // dye_order.css picks these out by their headings.
  live columns = [
    column("plume", "Plume", cell_class: "wrap", has_data: false),
    column("per_fan", "In a fan", sortable: false),
    column("for_group", "Group", sortable: false),
    column("spares", "Spares", sortable: false),
    column("store", "From the store", numeric: true, cell_class: "wrap", has_data: false),
    column("bundle_size", "Bundle size", sortable: false),
    column("bundles", "Bundles", sortable: false, cell_class: "wrap"),
    column("own_count", "Our count", sortable: false, cell_class: "wrap"),
  ].filter(it => shows_store or it.field != "store")
  live table = data_table.table(bath.lots, lot => lot.stock.label(), @columns, Query {
    page_size: bath.lots.size,
  })

  <section>
    <h3>
      <Swatch dye={bath.dye}/>
      "{bath.dye.label}: {bath.bundles().with_noun("bundle", "bundles")}"
    </h3>
    <data_table.Table table={@table} label="{bath.dye.label} bundles" cards={false}>
      view cell(lot, field) {
        match field {
          "plume" => {
            "{lot.stock.feather.label}, "<span class="length">"{lot.stock.length} cm"</span>
          }
          "store" => {
            if lot.from_store.is_empty() { "0" }
            for pile in lot.from_store key pile.stock.length {
              <div class="pile">
                <span>"{pile.count.with_commas()} of"</span>" "<span>"{pile.stock.length} cm"</span>
              </div>
            }
          }
          "bundles" => <Bundles lot={lot}/>
          "own_count" => <CountField lot={lot}/>
          else => "{@table.cell_text(lot, field).with_commas()}"
        }
      }
    </data_table.Table>
  </section>
}

view Bundles(lot: Lot) {
  ordered = lot.bundles.with_commas()

  match lot.own_count_use() {
    :not_given => <b>{ordered}</b>
    :ordered => {
      <b>"ours: " {ordered}</b>
      <small>"page's: {lot.fewest.with_commas()}"</small>
    }
    :too_few(count) => {
      <b>{ordered}</b>
      <small class="too-few">"our {count.with_commas()} is too few"</small>
    }
  }
}

view CountField(lot: Lot) {
  <div class="count">
    <Field entry={:own_count(lot.stock, lot.own_count)} label="Our count of {lot.stock.label()}"/>
  </div>
}
