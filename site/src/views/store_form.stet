// The plumes that the workshop already has.
import fields
import icons { Icon }
import extra/data_table { Query, column }
import widgets/toasts
import ../rules/catalog { Dye, Feather, Stock }
import ../rules/entries { Entry }
import ../state/facts
import ../state/typing
import ./dyes { Swatch }
import ./field { Field }

data Row { name: Text, stock: Stock }

pub Row is fields.Fields

pub view StoreForm() {
  live columns = [
    column("name", "Plume", sortable: false, cell_class: "wrap"),
    column("count", "Count", has_data: false),
  ]
  live rows = facts.materials.store.keys()
    .sorted_by(stock => (Int(stock.dye), Int(stock.feather), stock.length))
    .map(stock => Row { name: stock.label(), stock })
  live table =
    data_table.table(@rows, row => row.name, @columns, Query { page_size: max(1, @rows.size) })

  <p class="hint">
    "Plumes that you already have count toward the group and its spares. "
    "Printing uses none up, so change a count once you've taken some."
  </p>
  <NewStock/>
  <div class="stored" tabindex="-1">
    if @rows.is_empty() {
      <p class="hint">"The store is empty."</p>
    } else {
      <data_table.Table table={@table} label="Plumes in the store" cards={false}>
        view cell(row, field) {
          match field {
            "name" => <span><Swatch dye={row.stock.dye}/>" {row.name}"</span>
            else => <StoredCount stock={row.stock}/>
          }
        }
      </data_table.Table>
    }
  </div>
}

view StoredCount(stock: Stock) {
  <div class="count">
    <div><Field entry={:detail(:stored(stock))} label="Count of {stock.label()}"/></div>
    <button class="ghost small icon" aria-label="Remove {stock.label()}" on.click={remove(stock)}>
      <Icon name={icons.trash_2}/>
    </button>
  </div>
}

// Undo doesn't cover the store, so the toast has what's needed to put a count back.
fn remove(stock: Stock) {
  count = facts.materials.store.get(stock) else return
  toasts.show("Removed {stock.label()}. Its count was {count}.")
  facts.change_materials(it => it.store.swap_remove(stock))
}

view NewStock() {
  var dye = Dye.white
  var feather = Feather.ostrich
  var chosen_length = 0
  var count = ""
  var is_refused = false

  live length = if @feather.is_sold_in(@chosen_length) { @chosen_length } else { @feather.longest }
  live stock = Stock { dye: @dye, feather: @feather, length: @length }
  live entry = Entry.detail(:stored(@stock))

  fn add() {
    @is_refused = not @entry.allows(@count)
    if @is_refused { return }
    typing.put(@entry, @count)
    @count = ""
  }

  <form data-workshop="" on.submit={add()}>
    <label>
      "Color"
      <select aria-label="Stored color" value={edit @dye}>
        for choice in Dye.all { <option value={choice.name}>{choice.label}</option> }
      </select>
    </label>
    <label>
      "Feather"
      <select aria-label="Stored feather" value={edit @feather}>
        for choice in Feather.all { <option value={choice.name}>{choice.label}</option> }
      </select>
    </label>
    <label>
      "Length"
      <select aria-label="Stored length" value={@length} on.change={@chosen_length = value}>
        for choice in @feather.sold_lengths() { <option value="{choice}">"{choice} cm"</option> }
      </select>
    </label>
    <label>
      "Count"
      <input
        inputmode="numeric"
        aria-label="Stored count"
        aria-invalid={@is_refused}
        value={edit @count}
        on.input={@is_refused = false}
      />
    </label>
    if @is_refused {
      <p class="refusal" role="alert">"Enter {@entry.allowed()}."</p>
    }
    <button>
      if facts.materials.store.get(@stock) is some(earlier) {
        "Replace its count of {earlier.with_commas()}"
      } else {
        "Add to the store"
      }
    </button>
  </form>
}
