// Edits the colors that repeat along a ring.
import icons { Icon }
import extra/sortable { Sortable }
import ../rules/design { Ring, max_colors }
import ../state/studio
import ./dyes { Palette, Swatch }
import ./ordering

pub view ColorSequence(index: Int, ring: Ring) {
  var picked = 0
  live chosen = min(@picked, ring.colors.size - 1)

  fn add() {
    @picked = ring.colors.size
    studio.change(it => it.rings[index].add_color())
  }

  fn move(from: Int, to: Int) {
    studio.change(it => it.rings[index].colors = ordering.moved(it.rings[index].colors, from, to))
    @picked = to
  }

  <div class="colors">
    <header>
      <h2>"Color sequence"</h2>
      <button
        class="ghost small icon"
        aria-label="Add a color"
        data-tip="Add a color"
        disabled={ring.colors.size == max_colors}
        on.click={add()}
      >
        <Icon name={icons.plus}/>
      </button>
      <button
        class="ghost small icon"
        aria-label="Remove this color"
        data-tip="Remove this color"
        disabled={ring.colors.size == 1}
        on.click={studio.change(it => it.rings[index].remove_color(@chosen))}
      >
        <Icon name={icons.minus}/>
      </button>
    </header>
    <Sortable
      class="sequence"
      items={ordering.keyed(ring.colors)}
      id={keyed => keyed.id}
      name={keyed => keyed.item.label}
      label="Color sequence"
      flow={:across}
      on.move={move(value.from.index, value.to.index)}
    >
      view row(keyed) {
        <button
          class="plain"
          aria-label="Color {keyed.index + 1}, {keyed.item.label}"
          aria-pressed={keyed.index == @chosen}
          on.click={@picked = keyed.index}
        >
          <Swatch dye={keyed.item}/>
        </button>
      }
    </Sortable>
    <p class="hint">
      "Color {@chosen + 1} is {ring.colors[@chosen].label.lower_ascii()}. Change it to:"
    </p>
    <Palette
      label="Change to"
      chosen={ring.colors[@chosen]}
      on.pick={studio.change(it => it.rings[index].colors[@chosen] = value)}
    />
    if not ring.painted.is_empty() {
      <p class="hint">"Plumes that you painted under Silhouette keep their own colors."</p>
    }
  </div>
}
